import random
import ./gestures { Gestures }
import ./helpers { frame, hauled_over_the_rocks, held_low_by_the_rocks, meddle }
import ./tank { Tank }

fn area(left: Int, top: Int, right: Int, bottom: Int) -> Area { Area { left, top, right, bottom } }

// These are measured from the page during a replay, which is when it's most crowded.
const upright = Room {
  width: 390,
  height: 564,
  controls: [area(12, 66, 178, 93), area(254, 12, 378, 82)],
  title: area(12, 12, 203, 61),
}

const touch_screen = Room {
  width: 390,
  height: 504,
  controls: [area(12, 71, 189, 100), area(236, 12, 378, 106)],
  title: area(12, 12, 203, 65),
}

const sideways = Room {
  width: 800,
  height: 290,
  controls: [area(12, 6, 178, 33), area(594, 6, 788, 38)],
  title: area(12, 6, 217, 57),
}

const wide = Room {
  width: 1280,
  height: 664,
  controls: [area(28, 93, 194, 120), area(1128, 20, 1252, 90), area(28, 628, 1252, 660)],
  title: area(28, 20, 341, 85),
}

fn held_in(room: Room, bead: Int) -> Aquarium {
  var aquarium = Aquarium(Tank.shaped(F64(room.width) / F64(room.height))), gestures = Gestures()
  aquarium.advance(0.1)
  gestures.hold(edit aquarium, bead)
  aquarium
}

fn covers(inset: Inset, pixel: Vector, radius: F64) -> Bool {
  F64(inset.left) - radius < pixel.x < F64(inset.left + inset.side) + radius
    and F64(inset.top) - radius < pixel.y < F64(inset.top + inset.side) + radius
}

// Whether a ball of this radius is wholly in the close-up's view.
fn shows(inset: Inset, aquarium: Aquarium, place: Vector, radius: F64) -> Bool {
  offset = place - (aquarium.knot_center() else panic("there's a knot"))
  (max(offset.x.abs(), offset.y.abs()) + radius) * inset.scale <= F64(inset.side) / 2.0
}

fn spread(values: [F64]) -> F64 { (values.max() else 0.0) - (values.min() else 0.0) }

// Plays a frame, and checks all that's promised of the inset at every moment.
fn play_checking_inset(edit aquarium: Aquarium, edit followed: Inset?, room: Room) {
  aquarium.advance(frame)
  followed = follow(followed, aquarium, room)
  expect (followed is none) == (aquarium.fish.knot is none)
  inset = followed else return
  knot = aquarium.fish.knot else return
  framing = aquarium.tank.framed_in(F64(room.width), F64(room.height))
  places = aquarium.physics.places
  expect inset.scale >= 2.0 * framing.scale
  expect 0 <= inset.left <= room.width - inset.side and 0 <= inset.top <= room.height - inset.side
  expect not room.controls.any(control => control.overlaps(inset.area()))
  for bead, place in places {
    if knot.covers(bead) {
      expect not covers(inset, framing.pixel_at(place), 14.0 * framing.scale)
    }
  }

  for hand, glove in aquarium.gloves {
    if aquarium.fish.grips[hand] is none { continue }
    expect not covers(inset, framing.pixel_at(glove.place), 20.0 * framing.scale)
  }

  if not knot.is_whole() { return }

  // The four beads at each end of the stretch only lead in and out.
  loops = places[knot.start + 4..knot.end() - 4]
  expect loops.all(place => shows(inset, aquarium, place, body_radius))
  across = max(spread(loops.map(place => place.x)), spread(loops.map(place => place.y)))
  expect (across + 2.0 * body_radius) * inset.scale >= 100.0
}

test "in a plain escape it shows the whole stretch and the fingers, and jumps once at most" {
  set_time_limit(3m)
  (room, bead) = (each(upright, touch_screen, sideways, wide), each(8, 44, 74))
  var aquarium = held_in(room, bead), inset: Inset? = none
  for _ in 0..2 {
    var jumps = 0
    while aquarium.is_held_or_knotted() {
      (before, center) = (inset, aquarium.knot_center())
      play_checking_inset(edit aquarium, edit inset, room)
      now = inset else continue
      if before is some(was) and was.distance_to(now) > now.side / 5 { jumps += 1 }

      // The view glides too.
      if center is some(was) and aquarium.knot_center() is some(next) {
        expect (next - was).length() < 30.0
      }

      if aquarium.fish.knot is some(knot) and knot.is_whole() {
        stretch = aquarium.physics.places[knot.start..knot.end()]
        expect stretch.all(place => shows(now, aquarium, place, 0.0))
        for hand, glove in aquarium.gloves {
          if aquarium.fish.grips[hand] == knot.end() {
            expect shows(now, aquarium, glove.place, 0.0)
          }
        }
      }
    }

    expect jumps <= 1

    // Held by the head, it ties a figure-eight the second time.
    var gestures = Gestures()
    gestures.hold(edit aquarium, bead)
  }
}

test "it follows a chosen figure-eight that's tied right up against the fingers" {
  set_time_limit(3m)
  room = each(upright, touch_screen, sideways, wide)
  var aquarium = held_in(room, each(8, 44)), inset: Inset? = none
  aquarium.choose_knot(:figure_eight)
  while aquarium.is_held_or_knotted() {
    play_checking_inset(edit aquarium, edit inset, room)
    (some(now), some(knot)) = (inset, aquarium.fish.knot) else continue
    for hand, glove in aquarium.gloves {
      if aquarium.fish.grips[hand] == knot.end() { expect shows(now, aquarium, glove.place, 0.0) }
    }
  }
}

test "however roughly the hagfish is handled, the inset has all of the knot and keeps clear" {
  set_time_limit(3m)
  room = each(upright, touch_screen, sideways, wide)
  var rng = random.new(each(1, 2, 3))
  var aquarium = held_in(room, 74), inset: Inset? = none
  for step in 0..600 {
    if step % 15 == 0 { meddle(edit aquarium, edit rng) }
    play_checking_inset(edit aquarium, edit inset, room)
  }
}

test "it follows a knot that has jammed both ways, until that's worked loose" {
  set_time_limit(2m)
  var aquarium = held_low_by_the_rocks(), inset: Inset? = none
  while aquarium.is_held_or_knotted() { play_checking_inset(edit aquarium, edit inset, wide) }
}

test "a tangle has no close-up" {
  set_time_limit(2m)
  var aquarium = hauled_over_the_rocks(), inset: Inset? = none
  while aquarium.seconds < 50.0 { play_checking_inset(edit aquarium, edit inset, wide) }
  expect aquarium.lookout.sees_tangle and inset is none
}

test "in a picture that's too small for it, there's no inset" {
  var aquarium = held_in(upright, 74)
  aquarium.advance(3.0)
  expect follow(none, aquarium, upright) is not none
  expect follow(none, aquarium, Room { ..upright, width: 100 }) is none
}
