// What the keyboard does while the hagfish is held, and during a replay. With the buttons that take
// hold, it can put either hand wherever a pointer can.
import widgets/shortcuts { Command }
import ./exhibit
import ./physics { ticks_per_second }
import ./vector { Vector }

pub type Order = left | right | up | down | tailward | headward | switch | let_one_go | let_go

pub const commands: List<Command<Order>> = [
  Command { id: :left, label: "Move the hand left", keys: "left" },
  Command { id: :right, label: "Move it right", keys: "right" },
  Command { id: :up, label: "Move it up", keys: "up" },
  Command { id: :down, label: "Move it down", keys: "down" },
  Command { id: :tailward, label: "Slide it toward the tail", keys: "shift+left" },
  Command { id: :headward, label: "Slide it toward the head", keys: "shift+right" },
  Command { id: :switch, label: "Switch to the other hand", keys: "shift+up" },
  Command { id: :let_one_go, label: "Let go with this hand", keys: "backspace" },
  Command { id: :let_go, label: "Let go with both", keys: "escape" },
]

pub type ReplayOrder = left | right | down | up | leave

// Up and Down are here because a slider would otherwise take steps of its own for them.
pub const replay_commands: List<Command<ReplayOrder>> = [
  Command { id: :left, label: "Wind back a little", keys: "left" },
  Command { id: :right, label: "Wind on a little", keys: "right" },
  Command { id: :down, label: "Wind back a second", keys: "down" },
  Command { id: :up, label: "Wind on a second", keys: "up" },
  Command { id: :leave, label: "Go back to the tank", keys: "escape" },
]

var listener = shortcuts.Listener()

pub fn press(event: KeyEvent) {
  // An Escape that's held down to leave a replay mustn't go on to empty the hands.
  if event.repeat and event.key == "Escape" { return }
  if exhibit.is_replaying { work_replay(event) } else if exhibit.is_held { work_hands(event) }
}

fn work_replay(event: KeyEvent) {
  order = @listener.press(event, replay_commands) else return
  now = exhibit.shown.ticks
  match order {
    :left => exhibit.wind_to(now - ticks_per_second / 10)
    :right => exhibit.wind_to(now + ticks_per_second / 10)
    :down => exhibit.wind_to(now - ticks_per_second)
    :up => exhibit.wind_to(now + ticks_per_second)
    :leave => exhibit.back_to_tank()
  }
}

fn work_hands(event: KeyEvent) {
  order = @listener.press(event, commands) else return
  match order {
    :left => exhibit.nudge(Vector { x: -1.0 })
    :right => exhibit.nudge(Vector { x: 1.0 })
    :up => exhibit.nudge(Vector { y: -1.0 })
    :down => exhibit.nudge(Vector { y: 1.0 })
    :tailward => exhibit.slide_grip(:tailward)
    :headward => exhibit.slide_grip(:headward)
    :switch => exhibit.switch_hands()
    :let_one_go => exhibit.let_one_go()
    :let_go => exhibit.let_go()
  }
}
