import ./helpers { laptop }
import ./tank { Tank }

fn tap(edit gestures: Gestures, edit aquarium: Aquarium, place: Vector) {
  expect gestures.press(edit aquarium, 1, place, 0.0)
  gestures.lift(edit aquarium, 1, 80.0)
}

test "a drag carries the hagfish, and lets go at its end" {
  var aquarium = laptop(), gestures = Gestures()
  expect gestures.press(edit aquarium, 1, aquarium.physics.places[60], 0.0)
  expect aquarium.fish.grips == [none, some(60)]
  goal = Vector { x: 100.0, y: -560.0 }
  gestures.move(edit aquarium, 1, goal)
  aquarium.advance(0.8)
  expect (aquarium.physics.places[60] - goal).flat().length() < 8.0
  gestures.lift(edit aquarium, 1, 100.0)
  expect not aquarium.fish.is_held()
}

test "a tap leaves a hand holding on, even after it's dragged, until it's tapped again" {
  var aquarium = laptop(), gestures = Gestures()
  tap(edit gestures, edit aquarium, aquarium.physics.places[20])
  expect aquarium.fish.grips == [some(20), none]
  expect gestures.press(edit aquarium, 1, aquarium.gloves[0].place, 0.0)
  gestures.move(edit aquarium, 1, Vector { y: -500.0 })
  gestures.lift(edit aquarium, 1, 100.0)
  expect aquarium.fish.grips == [some(20), none]
  tap(edit gestures, edit aquarium, aquarium.gloves[0].place)
  expect not aquarium.fish.is_held()
}

test "a long press and an interrupted one both let go" {
  var aquarium = laptop(), gestures = Gestures()
  expect gestures.press(edit aquarium, 1, aquarium.physics.places[20], 0.0)
  expect gestures.press(edit aquarium, 2, aquarium.physics.places[60], 0.0)
  gestures.lift(edit aquarium, 1, 900.0)
  expect aquarium.fish.grips == [none, some(60)]
  gestures.cancel(edit aquarium, 2)
  expect not aquarium.fish.is_held() and not gestures.is_dragging()
}

test "open water and a third finger both take hold of nothing" {
  var aquarium = laptop(), gestures = Gestures()
  expect not gestures.press(edit aquarium, 1, Vector { y: -20.0 }, 0.0)
  expect gestures.press(edit aquarium, 1, aquarium.physics.places[10], 0.0)
  expect gestures.press(edit aquarium, 2, aquarium.physics.places[70], 0.0)
  expect not gestures.press(edit aquarium, 3, aquarium.physics.places[40], 0.0)
  gestures.lift(edit aquarium, 3, 900.0)
  expect aquarium.fish.grips == [some(10), some(70)]
}

test "a third tap moves the hand on that side" {
  var aquarium = laptop(), gestures = Gestures()
  for bead in [10, 75, 50] {
    tap(edit gestures, edit aquarium, aquarium.physics.places[bead])
  }

  expect aquarium.fish.grips == [some(10), some(50)]
}

// In a narrow tank it starts in deep waves, so parts of the body are above others.
fn phone() -> Aquarium { Aquarium(Tank.shaped(0.6)) }

// The middle of a glove's palm, measured on a screenshot.
fn palm_of(aquarium: Aquarium, hand: Hand) -> Vector {
  aquarium.gloves[hand].place + Vector { x: if hand == 0 { -35.0 } else { 35.0 }, y: -125.0 }
}

test "when the hands are close together, a tap on the right one lets go of the right one" {
  var aquarium = laptop(), gestures = Gestures()
  aquarium.grab(0, 40)
  aquarium.grab(1, 41)
  tap(edit gestures, edit aquarium, palm_of(aquarium, 1))
  expect aquarium.fish.grips == [some(40), none]
}

test "a tap on the body where it lies across a glove takes a second grip" {
  var aquarium = phone(), gestures = Gestures()
  aquarium.grab(0, 39)
  tap(edit gestures, edit aquarium, aquarium.physics.places[33])
  expect aquarium.fish.grips == [some(39), some(33)]
}

fn is_clear_of(place: Vector, others: [Vector]) -> Bool {
  others.all(other => (other - place).flat().length() > 40.0)
}

test "wherever the hands are, a tap on a pinch or a palm that's in plain sight empties that hand" (
  left: Bead,
  right: Bead,
) {
  var aquarium = phone(), gestures = Gestures()
  aquarium.grab(0, left)
  aquarium.grab(1, right)
  (hand, is_palm): (Hand, Bool) = (each(0, 1), each(false, true))
  place = if is_palm { palm_of(aquarium, hand) } else { aquarium.gloves[hand].place }
  if not is_clear_of(place, [aquarium.gloves[1 - hand].place, palm_of(aquarium, 1 - hand)])
      or (is_palm and not is_clear_of(place, aquarium.physics.places)) {
    return
  }

  tap(edit gestures, edit aquarium, place)
  expect aquarium.fish.grips[hand] is none and aquarium.fish.grips[1 - hand] is not none
}

test "wherever one hand is, a tap on any of the body that's clear of its pinch is a second grip" (
  hand: Hand,
  held: Bead,
) {
  var holding = phone()
  holding.grab(hand, held)
  for bead, place in holding.physics.places {
    if not is_clear_of(place, [holding.gloves[hand].place]) { continue }
    var aquarium = copy holding, gestures = Gestures()
    tap(edit gestures, edit aquarium, place)
    expect aquarium.fish.grips[hand] == held and aquarium.fish.grips[1 - hand] == bead
  }
}

test "the arrow keys move the latest hand, and then the other once that one has let go" {
  var aquarium = laptop(), gestures = Gestures()
  gestures.hold(edit aquarium, 8)
  gestures.hold(edit aquarium, 74)
  (left, right) = (aquarium.gloves[0].target, aquarium.gloves[1].target)
  gestures.nudge(edit aquarium, Vector { y: -1.0 })
  aquarium.release(1)
  gestures.nudge(edit aquarium, Vector { x: 1.0 })
  expect aquarium.gloves[0].target == left + Vector { x: 60.0 }
  expect aquarium.gloves[1].target == right + Vector { y: -60.0 }
}

test "the keys slide a hand up to a knot, and never into it or past it" {
  var aquarium = laptop(), gestures = Gestures()
  gestures.hold(edit aquarium, 74)
  while aquarium.activity() != :sliding { aquarium.advance(0.1) }
  knot = copy aquarium.fish.knot else panic("it's sliding")
  for _ in 0..81 { gestures.slide_grip(edit aquarium, :tailward) }
  expect aquarium.fish.grips == [none, some(knot.end())] and aquarium.fish.knot == knot
  expect aquarium.gloves[1].place == aquarium.physics.places[knot.end()]
}

test "after a switch, the arrow keys move the other hand" {
  var aquarium = laptop(), gestures = Gestures()
  gestures.hold(edit aquarium, 8)
  gestures.hold(edit aquarium, 74)
  (left, right) = (aquarium.gloves[0].target, aquarium.gloves[1].target)
  gestures.switch_hands()
  gestures.nudge(edit aquarium, Vector { y: -1.0 })
  expect aquarium.gloves[0].target == left + Vector { y: -60.0 }
  expect aquarium.gloves[1].target == right
}
