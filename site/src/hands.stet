// How the visitor's gloved hands move. Which bead each one holds is up to the rules.
import ./hagfish { Hand }
import ./physics { tick }
import ./vector { Vector, along }

// In units a second.
const top_speed = 900.0

// How far a hand can move its bead in a tick. This is enough to stretch the body, but not to tear
// it.
const strength = 2.2

pub data Glove {
  // Where the visitor wants the hand to be, and where it is.
  target: Vector = Vector {},
  place: Vector = Vector {},
  // Where it is along the body. This glides after the spot that it holds.
  position: F64 = 0.0,
  // This fades from 1 to 0 once the hand is empty.
  presence: F64 = 0.0,
}

// Hand 0 reaches in from the left, and hand 1 from the right.
pub fn side_of(hand: Hand) -> F64 {
  if hand == 0 { -1.0 } else { 1.0 }
}

pub fn Glove.pinches(self, place: Vector) -> Bool { (place - @place).flat().length() < 36.0 }

// Whether the place is on the rest of the glove, above the pinch.
pub fn Glove.covers(self, hand: Hand, place: Vector) -> Bool {
  (place - @place - Vector { x: 15.0 * side_of(hand), y: -100.0 }).flat().length() < 70.0
}

// How far the place is from the pinch or the middle of the palm, whichever is nearer.
pub fn Glove.distance_to(self, hand: Hand, place: Vector) -> F64 {
  offset = (place - @place).flat()
  min(offset.length(), (offset - Vector { x: 35.0 * side_of(hand), y: -128.0 }).length())
}

pub fn Glove.follow(edit self, spot: F64?, places: [Vector]) {
  if spot is some(position) {
    @position += (position - @position) * 20.0 * tick
    @place = along(places, @position)
    @presence = min(@presence + 10.0 * tick, 1.0)
  } else if @presence > 0.0 {
    @place.y -= 70.0 * tick
    @presence = max(@presence - 1.8 * tick, 0.0)
  }
}

// Draws the held spot toward the target. `next` has the places that the beads are coasting to.
pub fn Glove.pull(self, edit next: [Vector]) {
  wanted = @place + ((@target - @place) * 14.0).limited_to(top_speed) * tick
  tug = ((wanted - along(next, @position)) * 2.0).limited_to(strength)
  bead = @position.floor().to_int_clamped(0, next.size - 2)
  share = @position - F64(bead)
  next[bead] += tug * (1.0 - share)
  next[bead + 1] += tug * share
}
