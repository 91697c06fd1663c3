import ./days { Day }

fn on_wednesday(cause: Cause) -> Text { reason(Day.wednesday.level(), cause) }

test on_wednesday {
  :busy                => "the last action isn't over yet"
  :not_at(:visa)       => "Visa is too far away"
  :line_closed(:visa)  => "it has to be joined by 0:10"
  :not_in_line(:visa)  => "that takes a place in line"
  :not_open(:visa)     => "it doesn't open until 0:34"
  :behind(0)           => "No. 1 is ahead in line"
  :held_by(:me(1))     => "No. 2 has them"
  :held_by(:owner)     => "their owner has them"
  :lacks(:photo)       => "they need the Photo stamp first"
  :already_has(:photo) => "they already have that stamp"
  :boarded             => "their owner is already on the train"
  :absent(:me(2))      => "No. 3 isn't there"
  :absent(:owner)      => "their owner isn't there"
  :at_counter(3)       => "No. 4 is busy at the counter"
  :hands_full(0, 1)    => "No. 1 is already carrying Hiro's papers"
  :removed             => "that self is gone"
}
