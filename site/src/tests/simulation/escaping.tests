// Whole escapes, with the rules, the physics and the animal's instincts all at work.
import random
import ../../aquarium { Aquarium }
import ../../commentary
import ../../crossings
import ../../helpers { frame, meddle, tangle_of }
import ../../knots { Kind }
import ../../vector { Vector, along }
import ./playing { held_at, play_out, play_until, tie_until }

test "held by the neck, it ties a knot, slides it up, levers itself free and unties" {
  var aquarium = held_at([65])
  expect play_out(edit aquarium) == [:startled, :tying, :sliding, :levering, :slipping_off]
  expect aquarium.escapes == 1 and aquarium.activity() == :swimming
  expect crossings.passes(aquarium.fish.body.beads, 0, 81) == []
}

// What stands in for the list of crossings whenever that's empty, until the hagfish is free.
fn words_for_no_crossings(edit aquarium: Aquarium) -> List<Text> {
  var said = List<Text>()
  while aquarium.is_held_or_knotted() {
    words: Text = commentary.why_no_passes(aquarium)
    if commentary.knot_passes(aquarium).is_empty() and said.last() != words { said.push(words) }
    aquarium.advance(frame)
  }

  said
}

test "an empty list of crossings says whether a knot is on its way, or on its way off" {
  var aquarium = held_at([74])
  expect words_for_no_crossings(edit aquarium) == [
    "None just now. As a knot slides, this list never changes.",
    "None yet. They appear as the tail threads through its loop.",
    "None left. The last of the loop is slipping off the head.",
  ]

  aquarium.grab(0, 74)
  tie_until(edit aquarium, 20)
  aquarium.grab(1, 8)
  expect words_for_no_crossings(edit aquarium)[0]
    == "None left. The loop is running back off the tail."
}

test "held by the tail, it first backs through the hand until it has room" {
  var aquarium = held_at([4])
  play_until(edit aquarium, :tying)
  expect aquarium.fish.grips[0] == 35
  expect play_out(edit aquarium) == [:tying, :levering, :slipping_off]
}

test "it gets free wherever it's held" {
  var aquarium = held_at([each(0, 20, 34, 35, 50, 79, 80)], aspect: 0.7)
  aquarium.hold_up(0)
  expect play_out(edit aquarium).has(:levering)
}

test "one knot gets it out of two hands, even if they stretch it" {
  var aquarium = held_at([40, each(40, 41, 60, 80)])
  aquarium.aim(0, Vector { x: -400.0, y: -400.0 })
  aquarium.aim(1, Vector { x: 400.0, y: -400.0 })
  expect play_out(edit aquarium).count(activity => activity == :tying) == 1
  expect aquarium.escapes == 1
}

test "a hand that grabs behind the knot gets a knot of its own" {
  var aquarium = held_at([70])
  play_until(edit aquarium, :levering)
  aquarium.grab(1, 10)
  expect play_out(edit aquarium, within: 25.0).count(activity => activity == :tying) == 1
  expect aquarium.escapes == 1
}

test "a whole knot slides on unchanged when the tail is grabbed behind it" {
  var aquarium = held_at([74])
  play_until(edit aquarium, :sliding)
  aquarium.advance(1.0)
  aquarium.grab(1, 8)
  while aquarium.fish.grips[0] is not none {
    expect aquarium.activity() is :sliding | :levering and aquarium.fish.grips[1] == 8
    expect commentary.knot_passes(aquarium) == Kind.overhand.passes()
    aquarium.advance(frame)
  }

  expect play_out(edit aquarium)
    == [:slipping_off, :startled, :squirming, :tying, :levering, :slipping_off]
}

test "being let go isn't an escape, and the knot still runs off the head" {
  var aquarium = held_at([70])
  play_until(edit aquarium, :sliding)
  aquarium.release(0)
  expect play_out(edit aquarium) == [:sliding, :slipping_off]
  expect aquarium.escapes == 0 and aquarium.activity() == :resting
}

test "the whole body shows just the knot's crossings as it slides, for each kind in turn" {
  var aquarium = held_at([])
  for kind in [Kind.overhand, Kind.figure_eight] {
    aquarium.grab(0, 80)
    aquarium.hold_up(0)
    play_until(edit aquarium, :sliding)
    while aquarium.activity() == :sliding {
      expect crossings.passes(aquarium.fish.body.beads, 0, 81) == kind.passes()
      aquarium.advance(frame)
    }

    _ = play_out(edit aquarium)
  }
}

test "the knot is pressed against the fingers while it levers" {
  var aquarium = held_at([45])
  play_until(edit aquarium, :levering)
  aquarium.advance(1.5)
  knot = aquarium.fish.knot else panic("it's still levering")

  // The 14th bead of an overhand knot is on the loop that faces the head.
  gap = (aquarium.physics.places[knot.start + 13] - aquarium.gloves[0].place).flat().length()
  expect gap < 34.0
}

test "it waits longer while it's being carried, but not for ever" {
  var aquarium = held_at([60])
  while aquarium.activity() == :startled {
    aquarium.aim(0, Vector { y: -450.0 } + Vector.at_angle(3.0 * aquarium.seconds) * 120.0)
    aquarium.advance(frame)
  }

  expect 3.0 < aquarium.seconds < 4.0
}

// The least distance between parts of the body that aren't neighbors, found by brute force.
fn narrowest_gap(places: [Vector]) -> F64 {
  var least = F64.infinity()
  for a in 0..=160 {
    for b in a + 6..=160 {
      least = min(least, (along(places, F64(a) / 2.0) - along(places, F64(b) / 2.0)).length())
    }
  }

  least
}

test "however roughly it's handled, it stays whole and gets free in the end" {
  set_time_limit(5m)

  // The seed 161 once left some beads stuck for good, asking for strides that were always refused.
  var rng = random.new(each(1, 2, 3, 4, 5, 161))
  var aquarium = held_at([50])
  for _ in 0..30 {
    meddle(edit aquarium, edit rng)
    aquarium.advance(0.4)
    expect narrowest_gap(aquarium.physics.places) > 15.9

    // A flailing end may lie behind a loop just now, which leaves the knot only loosely tied.
    if aquarium.fish.has_whole_knot() { expect tangle_of(aquarium.physics.places) != :untied }
  }

  _ = play_out(edit aquarium, within: 30.0)
}
