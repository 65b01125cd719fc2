// What the keyboard does while the hagfish is held. With the buttons that take hold, it can put
// either hand wherever a pointer can.
import widgets/shortcuts { Command }
import ./exhibit
import ./vector { Vector }

pub type Order = left | right | up | down | tailward | headward | switch | let_one_go | let_go

pub const commands: List<Command<Order>> = [
  Command { id: :left, label: "Move the hand left", keys: "left" },
  Command { id: :right, label: "Move it right", keys: "right" },
  Command { id: :up, label: "Move it up", keys: "up" },
  Command { id: :down, label: "Move it down", keys: "down" },
  Command { id: :tailward, label: "Slide it toward the tail", keys: "shift+left" },
  Command { id: :headward, label: "Slide it toward the head", keys: "shift+right" },
  Command { id: :switch, label: "Switch to the other hand", keys: "shift+up" },
  Command { id: :let_one_go, label: "Let go with this hand", keys: "backspace" },
  Command { id: :let_go, label: "Let go with both", keys: "escape" },
]

var listener = shortcuts.Listener()

pub fn press(event: KeyEvent) {
  if not exhibit.is_held { return }
  order = @listener.press(event, commands) else return
  match order {
    :left => exhibit.nudge(Vector { x: -1.0 })
    :right => exhibit.nudge(Vector { x: 1.0 })
    :up => exhibit.nudge(Vector { y: -1.0 })
    :down => exhibit.nudge(Vector { y: 1.0 })
    :tailward => exhibit.slide_grip(:tailward)
    :headward => exhibit.slide_grip(:headward)
    :switch => exhibit.switch_hands()
    :let_one_go => exhibit.let_one_go()
    :let_go => exhibit.let_go()
  }
}
