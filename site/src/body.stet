// The hagfish's body, which is a string of beads that can never pass through itself.
//
// Beads are numbered from the tip of the tail. They move one at a time, in strides too short to
// jump through anything, and a stride that would break a rule is refused.
import ./point { Point, are_within }

pub const bead_count = 81

// These three are in grains. passing.stet proves that they leave no way through.
pub const longest_link = 17_000
pub const clearance = 20_000
pub const longest_stride = 4_000

pub type Bead = Int where 0 <= it < bead_count

// Neighbors stay joined, and all other beads stay clear of each other.
pub fn are_in_order(first: Bead, here: Point, second: Bead, there: Point) -> Bool {
  if first == second { return true }
  if first == second + 1 or second == first + 1 { return are_within(here, there, longest_link) }
  not are_within(here, there, clearance)
}

fn fits(beads: [Point; bead_count], bead: Bead, place: Point) -> Bool {
  claim result == every other in 0..bead_count { are_in_order(bead, place, other, beads[other]) }

  for other in 0..bead_count {
    if not are_in_order(bead, place, other, beads[other]) { return false }
  }

  true
}

pub type Body { pub readonly beads: [Point; bead_count] }
  claim every a in 0..bead_count {
    every b in 0..bead_count { are_in_order(a, @beads[a], b, @beads[b]) }
  }

// In a move, the beads take turns from the tail to the head, and each goes at most one stride.
// Those that have had their turn are always in order with those that haven't.
pub spec fn is_a_move(before: Body, after: Body) -> Bool {
  every a in 0..bead_count {
    are_within(before.beads[a], after.beads[a], longest_stride)
      and every b in a + 1..bead_count { are_in_order(a, after.beads[a], b, before.beads[b]) }
  }
}

// Returns none if the beads are torn apart or overlap.
pub fn Body.of(beads: [Point; bead_count]) -> Body? {
  claim if result is some(body) { body.beads == beads }

  for bead in 0..bead_count {
    if not fits(beads, bead, beads[bead]) { return none }
  }

  Body { beads }
}

// This is the only way that a body changes. It returns false if the stride is refused.
pub fn Body.stride(edit self, bead: Bead, place: Point) -> ignorable Bool {
  claim result
    == (are_within(old @beads[bead], place, longest_stride) and fits(old @beads, bead, place))
  claim @beads[bead] == if result { place } else { old @beads[bead] }
  claim every other in 0..bead_count { other == bead or @beads[other] == old @beads[other] }

  if not are_within(@beads[bead], place, longest_stride) { return false }
  if not fits(@beads, bead, place) { return false }
  @beads[bead] = place
  true
}
