// What a mouse or a finger means by pressing, moving and lifting.
//
// A drag holds the hagfish until it ends. A tap leaves a hand holding it, which frees the pointer
// for a second grip. That hand can be dragged about, and another tap on it lets go.
import ./aquarium { Aquarium }
import ./hagfish { Hand, hand_count }
import ./vector { Vector }

// In the tank's units and in milliseconds. A press that goes further or lasts longer is no tap.
const tap_distance = 14.0
const tap_time = 350.0

data Press {
  pointer: Int,
  start: Vector,
  time: F64,
  // From the pointer to the pinch, so that a glove that's picked up by its cuff doesn't jump.
  offset: Vector = Vector {},
  has_moved: Bool = false,
  was_holding: Bool = false,
}

// The press that's moving each hand, if there is one.
pub type Gestures { presses: [Press?; hand_count] = [none; hand_count] }

pub fn Gestures.new() -> Gestures { Gestures {} }

pub fn Gestures.is_dragging(self) -> Bool { @presses.any(press => press is not none) }

// Returns false if there was nothing there to take hold of.
pub fn Gestures.press(
  edit self,
  edit aquarium: Aquarium,
  pointer: Int,
  place: Vector,
  time: F64,
) -> Bool {
  @cancel(edit aquarium, pointer)
  press = Press { pointer, start: place, time }
  if aquarium.hand_at(place) is some(hand) and @presses[hand] is none {
    @presses[hand] = Press {
      ..press,
      offset: aquarium.gloves[hand].place - place,
      was_holding: true,
    }

    return true
  }

  bead = aquarium.bead_at(place) else return false
  hand = @spare_hand(aquarium, place) else return false
  aquarium.grab(hand, bead)
  @presses[hand] = press
  true
}

// An empty hand is best, and then the nearer one. A hand that a pointer is moving can't be spared.
fn Gestures.spare_hand(self, aquarium: Aquarium, place: Vector) -> Hand? {
  near_first: [Hand; hand_count] = if place.x < 0.0 { [0, 1] } else { [1, 0] }
  idle = near_first.filter(hand => @presses[hand] is none)
  idle.min_by(hand => aquarium.fish.grips[hand] is not none)
}

pub fn Gestures.move(edit self, edit aquarium: Aquarium, pointer: Int, place: Vector) {
  hand = @hand_of(pointer) else return
  if edit @presses[hand] is some(press) {
    if (place - press.start).length() > tap_distance { press.has_moved = true }
    if press.has_moved { aquarium.aim(hand, place + press.offset) }
  }
}

pub fn Gestures.lift(edit self, edit aquarium: Aquarium, pointer: Int, time: F64) {
  hand = @hand_of(pointer) else return
  press = @presses[hand].take() else return
  is_tap = not press.has_moved and time - press.time < tap_time
  match (press.was_holding, is_tap) {
    (false, true) => aquarium.hold_up(hand)
    (false, false) | (true, true) => aquarium.release(hand)
    (true, false) => {}
  }
}

// An interrupted press never counts as a tap.
pub fn Gestures.cancel(edit self, edit aquarium: Aquarium, pointer: Int) {
  @lift(edit aquarium, pointer, F64.infinity())
}

// Once the hagfish has got out of a hand, the pointer that was moving it has no more say.
pub fn Gestures.forget_empty_hands(edit self, aquarium: Aquarium) {
  for hand in 0..hand_count {
    if aquarium.fish.grips[hand] is none { @presses[hand] = none }
  }
}

fn Gestures.hand_of(self, pointer: Int) -> Hand? {
  Hand.of(try @presses.find_where(press => press?.pointer == pointer))
}
