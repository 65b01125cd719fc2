// However it has been held, the hagfish gets free and clean once it's left alone.
import random
import ./aquarium { Aquarium }
import ./commentary
import ./helpers { frame, hauled_over_the_rocks, held_low_by_the_rocks, meddle, tangle_of }
import ./knots { Kind }
import ./vector { Vector }

const two_minutes = 120.0

// Plays a frame, and checks that whatever it does is a move of its own.
fn play_checking_moves(edit aquarium: Aquarium) {
  before = copy aquarium
  aquarium.advance(frame)
  expect aquarium.ticks > before.ticks

  // A heap that comes loose doesn't spring open. This is the body's thickness.
  if before.activity().is_slithering() and aquarium.activity().is_slithering() {
    for bead, place in aquarium.physics.places {
      expect (place - before.physics.places[bead]).length() < 27.0
    }
  }

  knot = aquarium.fish.knot else return
  if knot.is_whole() {
    expect commentary.knot_passes(aquarium) == knot.kind.passes()
  }

  if aquarium.chosen_kind is some(kind) and before.fish.knot is none { expect knot.kind == kind }
}

fn is_clean(aquarium: Aquarium) -> Bool {
  not aquarium.is_struggling()
    and not aquarium.fish.is_slimy()
    and not aquarium.lookout.sees_tangle
    and tangle_of(aquarium.physics.places) == :untied
}

// It has two minutes to get out of any hands, and two more to be rid of any knot, tangle and slime.
fn expect_free_and_clean(edit aquarium: Aquarium) {
  left_at = aquarium.seconds
  while aquarium.fish.is_held() {
    expect aquarium.seconds < left_at + two_minutes
    play_checking_moves(edit aquarium)
  }

  freed_at = aquarium.seconds
  while not is_clean(aquarium) {
    expect aquarium.seconds < freed_at + two_minutes
    play_checking_moves(edit aquarium)
  }
}

fn hauled_on_overhand() -> Aquarium {
  var aquarium = hauled_over_the_rocks()
  aquarium.choose_knot(:overhand)
  aquarium
}

test "hauled over the rocks into a tight tangle, it gets rid of that and its slime" {
  set_time_limit(3m)
  var aquarium = hauled_on_overhand()
  expect_free_and_clean(edit aquarium)
  expect aquarium.escapes == 1
}

test "with its knot jammed both ways it still gets free and clean, or just clean if it's let go" {
  set_time_limit(3m)
  var aquarium = held_low_by_the_rocks()
  if each(false, true) {
    for _ in 0..30 * 60 { play_checking_moves(edit aquarium) }
    for hand in 0..2 { aquarium.release(hand) }
  }

  expect_free_and_clean(edit aquarium)
  expect aquarium.escapes == 1
}

test "the placard follows a knot that jams both ways, whether the hands keep hold or let go" {
  set_time_limit(3m)
  lets_go = each(false, true)
  var aquarium = held_low_by_the_rocks(), story = List<Text>()
  while aquarium.is_struggling() {
    expect aquarium.seconds < two_minutes
    headline = commentary.caption(aquarium).headline
    if story.last() != headline { story.push(headline) }
    if headline == "Working the knot loose" { expect not aquarium.fish.is_held() }
    if headline == "Wriggling out, knot and all" {
      expect aquarium.fish.is_held() and aquarium.fish.has_whole_knot()
      if lets_go {
        for hand in 0..2 { aquarium.release(hand) }
      }
    }

    play_checking_moves(edit aquarium)
  }

  expect story[3..7] == [
    "Levering itself free",
    "The knot has jammed",
    "Wriggling out, knot and all",
    "Working the knot loose",
  ]
  expect_free_and_clean(edit aquarium)
  expect aquarium.escapes == if lets_go { 0 } else { 1 }
}

// Few holds make a heap, so this starts from one that does, and departs from it part of the way in.
// It shifts a hand a little, and may choose another knot, handle it roughly or let go.
fn vary(edit aquarium: Aquarium, seed: Int) {
  var rng = random.new(u64(seed))
  for _ in 0..120 + rng.below(240) { aquarium.advance(frame) }
  hand = rng.below(2)
  shift = Vector { x: rng.float() - 0.5, y: rng.float() - 0.5 } * 20.0
  aquarium.aim(hand, aquarium.gloves[hand].target + shift)
  choices: List<Kind?> = [none, :overhand, :figure_eight]
  aquarium.choose_knot(choices[seed % 3])
  for _ in 0..rng.below(3) {
    aquarium.advance(rng.float())
    meddle(edit aquarium, edit rng)
  }

  if rng.chance(0.3) {
    for each_hand in 0..2 { aquarium.release(each_hand) }
  }
}

test "whatever heap a hold leaves, and whichever knot is chosen, it gets free and clean" {
  set_time_limit(5m)
  var aquarium = if each(false, true) { hauled_on_overhand() } else { held_low_by_the_rocks() }
  vary(edit aquarium, each(0..12))
  expect_free_and_clean(edit aquarium)
}
