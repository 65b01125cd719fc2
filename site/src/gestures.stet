// What a mouse or a finger means by pressing, moving and lifting.
//
// A drag holds the hagfish until it ends. A tap leaves a hand holding it, which frees the pointer
// for a second grip. That hand can be dragged about, and another tap on it lets go.
import ./aquarium { Aquarium }
import ./body { Bead }
import ./hagfish { Hand, Way, hand_count }
import ./vector { Vector }

// In the tank's units and in milliseconds. A press that goes further or lasts longer is no tap.
const tap_distance = 14.0
const tap_time = 350.0

// How far one press of an arrow key moves a hand.
const nudge_distance = 60.0

data Press {
  pointer: Int,
  start: Vector,
  time: F64,
  // From the pointer to the pinch, so that a glove that's picked up by its palm doesn't jump.
  offset: Vector = Vector {},
  has_moved: Bool = false,
  was_holding: Bool = false,
}

pub type Gestures {
  // The press that's moving each hand, if there is one.
  presses: [Press?; hand_count] = [none; hand_count],
  latest: Hand = 0,
}

pub fn Gestures.new() -> Gestures { Gestures {} }

pub fn Gestures.is_dragging(self) -> Bool { @presses.any(press => press is not none) }

// Returns false if there was nothing there to take hold of.
pub fn Gestures.press(
  edit self,
  edit aquarium: Aquarium,
  pointer: Int,
  place: Vector,
  time: F64,
) -> Bool {
  @cancel(edit aquarium, pointer)
  press = Press { pointer, start: place, time }
  if aquarium.hand_at(place) is some(hand) and @presses[hand] is none {
    @presses[hand] = Press {
      ..press,
      offset: aquarium.gloves[hand].place - place,
      was_holding: true,
    }

    return true
  }

  bead = aquarium.bead_at(place) else return false
  hand = @spare_hand(aquarium, place) else return false
  aquarium.grab(hand, bead)
  @latest = hand
  @presses[hand] = press
  true
}

// An empty hand is best, and then the nearer one. A hand that a pointer is moving can't be spared.
fn Gestures.spare_hand(self, aquarium: Aquarium, place: Vector) -> Hand? {
  near_first: [Hand; hand_count] = if place.x < 0.0 { [0, 1] } else { [1, 0] }
  idle = near_first.filter(hand => @presses[hand] is none)
  idle.min_by(hand => aquarium.fish.grips[hand] is not none)
}

pub fn Gestures.move(edit self, edit aquarium: Aquarium, pointer: Int, place: Vector) {
  hand = @hand_of(pointer) else return
  if edit @presses[hand] is some(press) {
    if (place - press.start).length() > tap_distance { press.has_moved = true }
    if press.has_moved { aquarium.aim(hand, place + press.offset) }
  }
}

pub fn Gestures.lift(edit self, edit aquarium: Aquarium, pointer: Int, time: F64) {
  hand = @hand_of(pointer) else return
  press = @presses[hand].take() else return
  is_tap = not press.has_moved and time - press.time < tap_time
  match (press.was_holding, is_tap) {
    (false, true) => aquarium.hold_up(hand)
    (false, false) | (true, true) => aquarium.release(hand)
    (true, false) => {}
  }
}

// An interrupted press never counts as a tap.
pub fn Gestures.cancel(edit self, edit aquarium: Aquarium, pointer: Int) {
  @lift(edit aquarium, pointer, F64.infinity())
}

// This is a tap, for someone who has no pointer.
pub fn Gestures.hold(edit self, edit aquarium: Aquarium, bead: Bead) {
  hand = @spare_hand(aquarium, aquarium.physics.places[bead]) else return
  aquarium.grab(hand, bead)
  aquarium.hold_up(hand)
  @latest = hand
}

// The keys work the hand that took hold or was switched to last, or the other if that one's empty.
fn Gestures.keyed_hand(self, aquarium: Aquarium) -> Hand {
  if aquarium.fish.grips[@latest] is not none { @latest } else { 1 - @latest }
}

pub fn Gestures.switch_hands(edit self) { @latest = 1 - @latest }

pub fn Gestures.nudge(self, edit aquarium: Aquarium, direction: Vector) {
  hand = @keyed_hand(aquarium)
  aquarium.aim(hand, aquarium.gloves[hand].target + direction * nudge_distance)
}

pub fn Gestures.slide_grip(self, edit aquarium: Aquarium, way: Way) {
  hand = @keyed_hand(aquarium)
  aquarium.slide_grip(hand, way)
}

pub fn Gestures.let_one_go(edit self, edit aquarium: Aquarium) {
  hand = @keyed_hand(aquarium)
  aquarium.release(hand)
  @forget_empty_hands(aquarium)
}

pub fn Gestures.let_go(edit self, edit aquarium: Aquarium) {
  for hand in 0..hand_count { aquarium.release(hand) }
  @forget_empty_hands(aquarium)
}

// Ends every press, and leaves its hand holding on as a tap would.
pub fn Gestures.leave_hands_holding(edit self) { @presses = [none; hand_count] }

// Once the hagfish has got out of a hand, the pointer that was moving it has no more say.
pub fn Gestures.forget_empty_hands(edit self, aquarium: Aquarium) {
  for hand in 0..hand_count {
    if aquarium.fish.grips[hand] is none { @presses[hand] = none }
  }
}

fn Gestures.hand_of(self, pointer: Int) -> Hand? {
  Hand.of(try @presses.find_where(press => press?.pointer == pointer))
}
