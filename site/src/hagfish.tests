import ./helpers { body_shaped, straight_body }
import ./vector { Vector }

fn slide_until_refused(edit fish: Hagfish) {
  while fish.slide_knot(:headward) {}
}

// An overhand knot that's just been tied, on the beads 0 to 34.
fn knotted() -> Hagfish {
  Hagfish { body: body_shaped(:overhand, 0), knot: Knot { kind: :overhand, start: 0 } }
}

test "a knot is started only if the tail has room for that kind" {
  var fish = Hagfish(straight_body())
  fish.grab(0, 70)
  fish.grab(1, 34)
  expect not fish.start_knot(:overhand)
  fish.slip_grip_headward(1)
  expect not fish.start_knot(:figure_eight)
  expect fish.start_knot(:overhand)
  expect not fish.start_knot(:overhand)
}

test "a body that stays straight never counts as knotted, and the attempt can back off the tail" {
  var fish = Hagfish(straight_body())
  expect fish.start_knot(:overhand)
  slide_until_refused(edit fish)
  expect fish.knot?.start == -1
  for _ in 0..34 { expect fish.slide_knot(:tailward) }
  expect fish.knot is none
}

test "a knot slides only as far as all of its crossings stay inside it" {
  var fish = knotted()
  slide_until_refused(edit fish)
  expect fish.knot?.start == 2
}

test "a knot pushes the hand that it meets, and leaves the other alone" {
  var fish = knotted()
  fish.grab(0, 35)
  fish.grab(1, 60)
  expect fish.slide_knot(:headward)
  expect fish.grips == [some(36), some(60)]
}

test "a knot that backs toward the tail pushes a hand too, and drops it only off the tip" {
  var fish = Hagfish { body: body_shaped(:overhand, 1), knot: Knot { kind: :overhand, start: 2 } }
  fish.grab(0, 1)
  fish.grab(1, 37)
  expect fish.slide_knot(:tailward) and fish.grips == [some(0), some(37)]
  expect fish.slide_knot(:tailward) and fish.grips == [none, some(37)]
}

test "a knot that's slipping off the head can't turn back and push a hand" {
  var fish = Hagfish { body: straight_body(), knot: Knot { kind: :overhand, start: 60 } }
  fish.grab(0, 58)
  expect fish.slide_knot(:tailward)
  expect not fish.slide_knot(:tailward) and fish.grips[0] == 58
}

test "fingers skid off a knot to the nearer side that has any body" {
  var fish = knotted()
  fish.grab(0, 3)
  expect fish.grips[0] == 35
  expect fish.slide_knot(:headward)
  fish.grab(0, 3)
  fish.grab(1, 30)
  expect fish.grips == [some(0), some(36)]
}

test "a knot can't be pulled back through a hand" {
  var fish = knotted()
  expect fish.slide_knot(:headward)
  fish.grab(0, 0)
  fish.slip_grip_headward(0)
  expect fish.grips[0] == 0
}

test "a hand that the head slips through is left empty" {
  var fish = Hagfish(straight_body())
  fish.grab(0, 80)
  fish.slip_grip_headward(0)
  expect not fish.is_held()
}

test "the tail can't be pulled out of a tied knot, though it can be out of the same shape untied" {
  var fish = knotted(), loose = Hagfish(body_shaped(:overhand, 0))
  for degrees in 0..100 {
    lift_tail(edit fish, F64(degrees).to_radians())
    lift_tail(edit loose, F64(degrees).to_radians())
  }

  expect crossings.passes(fish.body.beads, 0, 35) == Kind.overhand.passes()
  expect crossings.passes(loose.body.beads, 0, 35) != Kind.overhand.passes()
  expect fish.body != knotted().body
}

// Lifts the tip of the tail toward the visitor, until it no longer reaches across the knot.
fn lift_tail(edit fish: Hagfish, angle: F64) {
  var wanted = copy fish.body.beads
  pivot = Vector.of(wanted[4])
  for bead in 0..4 {
    goal = pivot + Vector { x: -angle.cos(), z: angle.sin() } * 13.0 * F64(4 - bead)
    here = Vector.of(wanted[bead])
    wanted[bead] = (here + (goal - here).limited_to(1.0)).nearest_point()
  }

  fish.move(wanted)
}

test "a sliding knot wipes the bead that it reaches, and no other" {
  var fish = knotted()
  for bead in [10, 35, 36, 36] { fish.shed(bead, 70) }
  expect fish.slide_knot(:headward)
  expect (fish.coat[10], fish.coat[35], fish.coat[36]) == (0, 0, 100)
}

test "handling wipes nothing, and a new knot wipes only the tip of the tail" {
  var fish = Hagfish(straight_body())
  for bead in 0..bead_count { fish.shed(bead, 70) }
  fish.grab(0, 20)
  fish.slip_grip_headward(0)
  fish.release(0)
  expect fish.coat.all(coat => coat == 70)
  expect fish.start_knot(:overhand)
  expect fish.coat[0] == 0 and fish.coat[1..].all(coat => coat == 70)
}
