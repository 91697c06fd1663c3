// The keyboard's shortcuts.
import widgets/shortcuts { Command }
import ./game/advice
import ./rules/papers { Stamp }
import ./session

pub type Order = queue(Stamp) | visit | step(Int) | toggle_clock | end_minute | undo

pub const commands: List<Command<Order>> = Stamp.all.map(queue_command) + [
  Command { id: :visit, label: "Go to the next tourist, or hand papers back", keys: "t" },
  Command { id: :step(1), label: "Wait a second", keys: "w" },
  Command { id: :step(-1), label: "Go back a second", keys: "q" },
  Command { id: :toggle_clock, label: "Run or pause the clock", keys: "r" },
  Command { id: :end_minute, label: "End this minute", keys: "e" },
  Command { id: :undo, label: "Undo", keys: "mod+z" },
]

fn queue_command(window: Stamp) -> Command<Order> {
  Command { id: :queue(window), label: "Queue at {window.title}", keys: "{Int(window) + 1}" }
}

var listener = shortcuts.Listener()

pub fn press(event: KeyEvent) {
  if not session.has_begun { return }
  order = @listener.press(event, commands) else return

  // Holding a key down only makes sense for moving the clock.
  if event.repeat and order is not :step(_) { return }
  match order {
    :queue(window) => session.send(:queue(window))
    :visit => if advice.next_tourist(session.play) is some(tourist) {
      session.send(:visit(tourist))
    }
    :step(seconds) => session.seek(session.play.cue() + seconds)
    :toggle_clock => session.toggle_clock()
    :end_minute => session.end_minute()
    :undo => session.undo()
  }
}
