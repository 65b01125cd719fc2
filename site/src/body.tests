import ./point

fn at(x: Int, y: Int) -> Point { Point { x: x * 1000, y: y * 1000, z: 0 } }

fn straight_beads() -> [Point; bead_count] {
  var beads = [at(0, 0); bead_count]
  for bead in 0..bead_count { beads[bead] = at(13 * bead, 0) }
  beads
}

// The tail runs out along the top, and the head comes back 26 units below it.
fn hairpin() -> Body {
  var beads = straight_beads()
  beads[40] = at(13 * 39 + 9, 13)
  for bead in 41..bead_count { beads[bead] = at(13 * (80 - bead), 26) }
  Body.of(beads) else panic("a hairpin keeps the rules")
}

test "a body can't be made torn or overlapping" {
  expect Body.of(straight_beads()) is not none

  var torn = straight_beads()
  torn[80] = at(13 * 79 + 18, 0)
  expect Body.of(torn) is none

  var folded = straight_beads()
  folded[80] = folded[78]
  expect Body.of(folded) is none
}

test "the head can come close to the tail, but can't step into it or jump over it" {
  var body = hairpin()
  expect body.stride(80, at(0, 22))
  expect not body.stride(80, at(0, 19))
  expect not body.stride(80, at(0, -22))
  expect body.beads[80] == at(0, 22)
}

test "a bead can't walk away from its neighbor" {
  var body = hairpin()
  expect body.stride(0, at(-4, 0))
  expect not body.stride(0, at(-5, 0))
  expect point.distance_squared(body.beads[0], body.beads[1]) == 17_000 * 17_000
}
