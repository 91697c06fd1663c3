// The keyboard's shortcuts.
import widgets/shortcuts { Command }
import ./game/outlook
import ./rules/papers { Stamp }
import ./screens
import ./session

pub type Order = queue(Stamp) | visit | wait | go_back | toggle_clock | end_minute | undo | redo

pub const commands: List<Command<Order>> = Stamp.all.map(queue_command) + [
  Command { id: :visit, label: "Go to the next tourist, or hand papers back", keys: "t" },
  Command { id: :wait, label: "Wait a second", keys: "w" },
  Command { id: :go_back, label: "Go back a second", keys: "q" },
  Command { id: :toggle_clock, label: "Run or pause the clock", keys: "r" },
  Command { id: :end_minute, label: "End this minute", keys: "e" },
  Command { id: :undo, label: "Undo", keys: "mod+z" },
  Command { id: :redo, label: "Redo", keys: "mod+shift+z" },
]

fn queue_command(window: Stamp) -> Command<Order> {
  Command { id: :queue(window), label: "Queue at {window.title}", keys: "{Int(window) + 1}" }
}

var listener = shortcuts.Listener()

pub fn press(event: KeyEvent) {
  if not screens.has_begun or screens.screen is not :day { return }
  order = @listener.press(event, commands) else return

  // Holding a key down only makes sense for moving the clock.
  if event.repeat and order is not :wait | :go_back { return }
  match order {
    :queue(window) => session.send(:queue(window))
    :visit => if outlook.next_tourist(session.play) is some(tourist) {
      session.send(:visit(tourist))
    }
    :wait => session.seek(session.play.cue() + 1)
    :go_back => session.seek(session.play.second() - 1)
    :toggle_clock => session.toggle_clock()
    :end_minute => session.end_minute()
    :undo => session.undo()
    :redo => session.redo()
  }
}
