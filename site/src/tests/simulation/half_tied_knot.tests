// A half-tied knot is given up if a hand takes its room.
import random
import ../../commentary
import ../../helpers { frame, tangle_of }
import ../../instinct { Activity }
import ../../vector { Vector }
import ./playing { held_at, play_giving_up, play_out, tie_until }

test "fingers that grab a half-tied loop skid off it, and stay put while it runs off the tail" {
  var aquarium = held_at([74])
  aquarium.hold_up(0)
  while commentary.knot_passes(aquarium).is_empty() { aquarium.advance(frame) }
  knot = copy aquarium.fish.knot else panic("its crossing is listed")
  aquarium.grab(1, knot.end() / 2)
  expect aquarium.fish.grips[1] == knot.end() and knot.end() < 35
  play_giving_up(edit aquarium)
  expect play_out(edit aquarium) == [:squirming, :tying, :levering, :slipping_off]
}

test "a grab that leaves a half-tied knot just enough room, or more, doesn't disturb it" {
  var aquarium = held_at([74])
  tie_until(edit aquarium, 5)
  bead = each(35, 44)
  aquarium.grab(1, bead)
  tying: List<Activity> = if bead == 35 { [:tying] } else { [:tying, :sliding] }
  expect play_out(edit aquarium) == tying + [:levering, :slipping_off]
  expect aquarium.escapes == 1
}

test "a grab that leaves a half-tied knot one bead too few has it given up" {
  var aquarium = held_at([74])
  tie_until(edit aquarium, each(1, 5, 34))
  aquarium.grab(1, 34)
  play_giving_up(edit aquarium)
  expect aquarium.activity() == :squirming
}

test "a figure-eight that loses its room gives way to an overhand knot that fits" {
  var aquarium = held_at([74])
  _ = play_out(edit aquarium)
  aquarium.grab(0, 74)
  tie_until(edit aquarium, each(10, 40))
  expect aquarium.fish.knot?.kind == :figure_eight
  aquarium.grab(1, 44)
  play_giving_up(edit aquarium)
  expect aquarium.fish.knot?.kind == :overhand and aquarium.fish.free_tail() == 44
  _ = play_out(edit aquarium)
  expect aquarium.escapes == 2
}

test "a figure-eight that's given up when it's all but tied leaves the body untied" {
  var aquarium = held_at([74])
  _ = play_out(edit aquarium)
  aquarium.grab(0, 74)
  tie_until(edit aquarium, 46)
  expect tangle_of(aquarium.physics.places) == :tied
  aquarium.grab(1, 46)
  play_giving_up(edit aquarium)
}

test "a knot stays given up if the hand lets go again" {
  var aquarium = held_at([74])
  tie_until(edit aquarium, 20)
  aquarium.grab(1, 8)
  aquarium.release(1)
  play_giving_up(edit aquarium)
  expect play_out(edit aquarium) == [:tying, :sliding, :levering, :slipping_off]
}

test "a first grip that spoils a wiping knot is put up with for as long as any other" {
  var aquarium = held_at([50])
  aquarium.advance(0.5)
  aquarium.release(0)
  tie_until(edit aquarium, 20)
  aquarium.grab(0, 30)
  play_giving_up(edit aquarium)
  expect play_out(edit aquarium) == [:startled, :squirming, :tying, :levering, :slipping_off]
}

test "whenever and wherever a half-tied knot loses its room, the hagfish still gets free" {
  set_time_limit(3m)
  var rng = random.new(each(1, 2, 3, 4, 5, 6))
  var aquarium = held_at([35 + rng.below(46)])
  tie_until(edit aquarium, 1 + rng.below(34))
  hand = rng.below(2)
  aquarium.grab(hand, rng.below(35))
  aquarium.aim(hand, Vector { x: 1600.0 * (rng.float() - 0.5), y: -800.0 * rng.float() })
  play_giving_up(edit aquarium)
  story = play_out(edit aquarium)
  expect story.count(activity => activity == :tying) == 1 and not story.has(:backing_off)
  expect aquarium.escapes == 1
}
