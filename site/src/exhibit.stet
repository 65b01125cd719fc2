// The page's state: the aquarium, and what the visitor is doing with it.
import ./aquarium { Aquarium }
import ./body { Bead }
import ./gestures { Gestures }
import ./hagfish { Way }
import ./tank { Tank }
import ./vector { Vector }

// The tank that fills the picture, once the picture's shape is known. The aquarium may have kept
// an older one.
var full_tank = Tank.shaped(2.0)

pub var aquarium = Aquarium(@full_tank)

pub table Pace | rate: F64 {
  paused       | 0.0
  slow         | 0.25
  normal       | 1.0
}

// For someone who has asked for less motion, nothing moves until they take hold.
pub var pace = if Window.matches_media("(prefers-reduced-motion: reduce)") {
  Pace.paused
} else {
  Pace.normal
}

pub var shows_numbers = true

var gestures = Gestures()

// Where the pointer is in the tank, while it's over the picture.
var hover: Vector? = none

pub live is_held = @aquarium.fish.is_held()
pub live is_dragging = @gestures.is_dragging()

pub live can_grab = @hover is some(place)
  and (@aquarium.hand_at(place) is not none or @aquarium.bead_at(place) is not none)

pub fn fit_tank(aspect: F64) {
  claim @aquarium.escapes == old @aquarium.escapes
  claim @aquarium.fish.knot == old @aquarium.fish.knot
  claim @aquarium.fish.grips == old @aquarium.fish.grips

  @full_tank = Tank.shaped(aspect)
  @aquarium.refit(@full_tank)
}

pub fn advance(seconds: F64) {
  @aquarium.advance(seconds * @pace.rate)
  @gestures.forget_empty_hands(@aquarium)
}

fn place_of(event: PointerEvent) -> Vector {
  @aquarium.tank.framed_in(event.width, event.height).place_at(Vector { x: event.x, y: event.y })
}

pub fn press(event: PointerEvent) {
  if event.button != 0 { return }
  if @gestures.press(edit @aquarium, event.id, place_of(event), event.time_stamp) { resume() }
}

pub fn move(event: PointerEvent) {
  place = place_of(event)
  @hover = place
  @gestures.move(edit @aquarium, event.id, place)
}

pub fn lift(event: PointerEvent) { @gestures.lift(edit @aquarium, event.id, event.time_stamp) }

pub fn cancel(event: PointerEvent) { @gestures.cancel(edit @aquarium, event.id) }

pub fn hold(bead: Bead) {
  @gestures.hold(edit @aquarium, bead)
  resume()
}

pub fn nudge(direction: Vector) { @gestures.nudge(edit @aquarium, direction) }

pub fn slide_grip(way: Way) { @gestures.slide_grip(edit @aquarium, way) }

pub fn switch_hands() { @gestures.switch_hands() }

pub fn let_one_go() { @gestures.let_one_go(edit @aquarium) }

pub fn let_go() { @gestures.let_go(edit @aquarium) }

pub fn start_over() {
  @aquarium = Aquarium(@full_tank)
  @gestures = Gestures()
}

pub fn toggle_pace(pace: Pace) {
  @pace = if @pace == pace { :normal } else { pace }
}

pub fn toggle_numbers() { @shows_numbers = not @shows_numbers }

fn resume() {
  if @pace == :paused { @pace = :normal }
}
