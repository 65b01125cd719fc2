// The page's state: the aquarium, and what the visitor is doing with it.
import ./aquarium { Aquarium }
import ./gestures { Gestures }
import ./tank { Tank }
import ./vector { Vector }

// This is replaced as soon as the picture's shape is known.
pub var aquarium = Aquarium(Tank.shaped(2.0))

var gestures = Gestures()

// Where the pointer is in the tank, while it's over the picture.
var hover: Vector? = none

pub live is_dragging = @gestures.is_dragging()

pub live can_grab = @hover is some(place)
  and (@aquarium.hand_at(place) is not none or @aquarium.bead_at(place) is not none)

pub fn fit_tank(aspect: F64) {
  tank = Tank.shaped(aspect)
  if @aquarium.seconds == 0.0 { @aquarium = Aquarium(tank) } else { @aquarium.refit(tank) }
}

pub fn advance(seconds: F64) {
  @aquarium.advance(seconds)
  @gestures.forget_empty_hands(@aquarium)
}

fn place_of(event: PointerEvent) -> Vector {
  tank = @aquarium.tank
  Vector { x: event.x, y: event.y } * (tank.width / event.width)
    - Vector { x: tank.width / 2.0, y: tank.depth }
}

pub fn press(event: PointerEvent) {
  if event.button != 0 { return }
  _ = @gestures.press(edit @aquarium, event.id, place_of(event), event.time_stamp)
}

pub fn move(event: PointerEvent) {
  place = place_of(event)
  @hover = place
  @gestures.move(edit @aquarium, event.id, place)
}

pub fn lift(event: PointerEvent) { @gestures.lift(edit @aquarium, event.id, event.time_stamp) }

pub fn cancel(event: PointerEvent) { @gestures.cancel(edit @aquarium, event.id) }
