// The page's state: the visit, and what the visitor is doing with it.
import ./body { Bead }
import ./gestures { Gestures }
import ./hagfish { Way }
import ./inset { Inset, Room }
import ./knots { Kind }
import ./tank { Tank }
import ./vector { Vector }
import ./visit { Direction, Pace, Visit }

// The tank that fills the picture, once the picture's shape is known. The aquarium may have kept
// an older one.
var full_tank = Tank.shaped(2.0)

// For someone who has asked for less motion, nothing moves until they take hold.
var visit = Visit(
  @full_tank,
  if Window.matches_media("(prefers-reduced-motion: reduce)") { :paused } else { :normal },
)

pub var shows_numbers = true
pub var shows_close_up = true

// Where the close-up is, and during a replay, where it was left in the live tank.
pub var close_up: Inset? = none
var live_close_up: Inset? = none

var gestures = Gestures()

// Where the pointer is in the tank, while it's over the picture.
var hover: Vector? = none

pub live shown = @visit.shown()
pub live escapes = @visit.aquarium.escapes
pub live chosen_kind = @visit.aquarium.chosen_kind
pub live pace = @visit.pace()
pub live is_replaying = @visit.is_replaying()
pub live remembered = @visit.remembered
pub live is_held = @visit.aquarium.fish.is_held()
pub live is_dragging = @gestures.is_dragging()

pub live can_grab = not @is_replaying
  and @hover is some(place)
  and (@shown.hand_at(place) is not none or @shown.bead_at(place) is not none)

pub fn fit_tank(aspect: F64) {
  claim @visit.aquarium.escapes == old @visit.aquarium.escapes
  claim @visit.aquarium.fish.knot == old @visit.aquarium.fish.knot
  claim @visit.aquarium.fish.grips == old @visit.aquarium.fish.grips

  @full_tank = Tank.shaped(aspect)
  @visit.refit(@full_tank)
}

pub fn place_close_up(room: Room) {
  @close_up = if @shows_close_up { inset.follow(@close_up, @shown, room) } else { none }
}

pub fn advance(seconds: F64) {
  @visit.advance(seconds)
  @gestures.forget_empty_hands(@visit.aquarium)
}

fn place_of(event: PointerEvent) -> Vector {
  @shown.tank.framed_in(event.width, event.height).place_at(Vector { x: event.x, y: event.y })
}

pub fn press(event: PointerEvent) {
  if event.button != 0 { return }
  place = place_of(event)
  var has_hold = false
  @visit.handle((edit aquarium) => {
    has_hold = @gestures.press(edit aquarium, event.id, place, event.time_stamp)
  })

  if has_hold { @visit.resume() }
}

pub fn move(event: PointerEvent) {
  place = place_of(event)
  @hover = place
  @visit.handle((edit aquarium) => @gestures.move(edit aquarium, event.id, place))
}

pub fn lift(event: PointerEvent) {
  @visit.handle((edit aquarium) => @gestures.lift(edit aquarium, event.id, event.time_stamp))
}

pub fn cancel(event: PointerEvent) {
  @visit.handle((edit aquarium) => @gestures.cancel(edit aquarium, event.id))
}

pub fn hold(bead: Bead) {
  @visit.handle((edit aquarium) => @gestures.hold(edit aquarium, bead))
  @visit.resume()
}

pub fn nudge(direction: Vector) {
  @visit.handle((edit aquarium) => @gestures.nudge(edit aquarium, direction))
}

pub fn slide_grip(way: Way) {
  @visit.handle((edit aquarium) => @gestures.slide_grip(edit aquarium, way))
}

pub fn switch_hands() { @gestures.switch_hands() }

pub fn let_one_go() {
  @visit.handle((edit aquarium) => @gestures.let_one_go(edit aquarium))
}

pub fn let_go() {
  @visit.handle((edit aquarium) => @gestures.let_go(edit aquarium))
}

pub fn start_over() {
  @visit.start_over(@full_tank)
  @gestures = Gestures()
}

pub fn choose_knot(kind: Kind?) { @visit.choose_knot(kind) }

pub fn toggle_pace(pace: Pace) { @visit.toggle_pace(pace) }

pub fn toggle_numbers() { @shows_numbers = not @shows_numbers }

pub fn toggle_close_up() { @shows_close_up = not @shows_close_up }

pub fn watch_again() {
  if not @is_replaying { @live_close_up = @close_up }
  @visit.watch_again()
  @gestures.leave_hands_holding()
}

pub fn wind_to(tick: Int) { @visit.wind_to(tick) }

pub fn jump(direction: Direction) { @visit.jump(direction) }

pub fn back_to_tank() {
  @visit.back_to_tank()
  @close_up = @live_close_up
  refocus()
}

pub fn carry_on() {
  @visit.carry_on()
  refocus()
}

// The replay's own controls go when it ends, and one of them may have had the focus.
fn refocus() { Window.focus("watch-again") }
