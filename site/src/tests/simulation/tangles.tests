// The placard owns up to a tangle, and the hagfish slithers out of one once it's free.
import random
import ../../aquarium { Aquarium }
import ../../commentary
import ../../helpers { frame, hauled_over_the_rocks, headline_of, meddle, tangle_of }
import ../../vector { Vector }
import ./playing { expect_free_and_clean, hauled_on_overhand, held_at }

test "hauled over the rocks into a tight tangle, it gets rid of that and its slime" {
  set_time_limit(3m)
  var aquarium = hauled_on_overhand()
  expect_free_and_clean(edit aquarium)
  expect aquarium.escapes == 1
}

fn headline_at(edit aquarium: Aquarium, seconds: F64) -> Text {
  while aquarium.seconds < seconds { aquarium.advance(frame) }
  headline_of(aquarium)
}

test "the placard owns up to a stray knot, except while the hagfish has one of its own" {
  set_time_limit(2m)
  var aquarium = hauled_over_the_rocks()
  expect headline_at(edit aquarium, 30.0) == "Tying a figure-eight knot"
  expect headline_at(edit aquarium, 45.5) == "In a tangle" and aquarium.fish.is_held()
  expect commentary.caption(aquarium).detail.ends_with("strayed through a loop of itself.")
  expect headline_at(edit aquarium, 50.0) == "In a tangle"
  expect commentary.caption(aquarium).detail.ends_with("slithering through the loops to undo it.")
  expect headline_at(edit aquarium, 58.0) == "It got away"
  expect tangle_of(aquarium.physics.places) == :untied and aquarium.escapes == 1
}

// Plays for 40 s with one calm hand, or for an odd seed with rough handling, and checks the placard
// against the body at every frame. Returns whether the placard ever spoke of a tangle.
fn play_and_check_placard(seed: u64) -> Bool {
  var rng = random.new(seed)
  var aquarium = held_at([], aspect: 0.5 + 2.0 * rng.float())
  aquarium.advance(14.0 * rng.float())
  aquarium.grab(0, rng.below(81))
  aquarium.aim(0, Vector { x: 1600.0 * (rng.float() - 0.5), y: -800.0 * rng.float() })

  // The frames for which it has been tangled, and for which it hasn't.
  var tangled = 0, clear = 0, has_said_so = false
  for step in 0..1200 {
    if seed % 2 == 1 and step < 360 and step % 12 == 0 { meddle(edit aquarium, edit rng) }
    aquarium.advance(frame)
    has_knot = aquarium.fish.knot is not none
    is_tangled = not has_knot and tangle_of(aquarium.physics.places) == :tied
    (tangled, clear) = if is_tangled { (tangled + 1, 0) } else { (0, clear + 1) }
    says_so = headline_of(aquarium) == "In a tangle"
    if tangled > 15 { expect says_so }
    if clear > 15 or has_knot { expect not says_so }
    has_said_so = has_said_so or says_so
  }

  has_said_so
}

test "the placard speaks of a tangle after half a second of one, and stops as soon after" {
  set_time_limit(5m)

  // Tangles are rare, so these seeds were searched for. In 2401 the tip of the tail lies on the
  // sand beside a strand, and only just makes one.
  expect play_and_check_placard(each(1363, 2401, 3031, 6183))
}

test "the placard doesn't take a heap, a loose end or a brief snag for a tangle" {
  set_time_limit(5m)

  // 5085 piles up 33 crossings, 2479 only just misses a tangle, and 766 has one for 0.4 s.
  expect not play_and_check_placard(each(2, 3, 766, 2479, 5085))
}
