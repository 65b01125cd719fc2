// However its knot jams, the hagfish gets free and clean once it's left alone.
import random
import ../../aquarium { Aquarium }
import ../../commentary
import ../../helpers { frame, hauled_over_the_rocks, held_low_by_the_rocks, meddle }
import ../../knots { Kind }
import ../../vector { Vector }
import ./playing { expect_free_and_clean, hauled_on_overhand, play_checking_moves, two_minutes }

test "it gets free even when its knot has jammed against a stray one, behind a rock" {
  set_time_limit(2m)
  var aquarium = hauled_over_the_rocks()
  var has_jammed = false
  while aquarium.fish.is_held() {
    expect aquarium.seconds < 75.0
    aquarium.advance(frame)
    has_jammed = has_jammed or aquarium.activity() == :backing_off
  }

  expect has_jammed and aquarium.escapes == 1
}

test "with its knot jammed both ways it still gets free and clean, or just clean if it's let go" {
  set_time_limit(3m)
  var aquarium = held_low_by_the_rocks()
  if each(false, true) {
    for _ in 0..30 * 60 { play_checking_moves(edit aquarium) }
    for hand in 0..2 { aquarium.release(hand) }
  }

  expect_free_and_clean(edit aquarium)
  expect aquarium.escapes == 1
}

test "the placard follows a knot that jams both ways, whether the hands keep hold or let go" {
  set_time_limit(3m)
  lets_go = each(false, true)
  var aquarium = held_low_by_the_rocks(), story = List<Text>()
  while aquarium.is_struggling() {
    expect aquarium.seconds < two_minutes
    headline = commentary.caption(aquarium).headline
    if story.last() != headline { story.push(headline) }
    if headline == "Working the knot loose" { expect not aquarium.fish.is_held() }
    if headline == "Wriggling out, knot and all" {
      expect aquarium.fish.is_held() and aquarium.fish.has_whole_knot()
      if lets_go {
        for hand in 0..2 { aquarium.release(hand) }
      }
    }

    play_checking_moves(edit aquarium)
  }

  expect story[3..7] == [
    "Levering itself free",
    "The knot has jammed",
    "Wriggling out, knot and all",
    "Working the knot loose",
  ]
  expect_free_and_clean(edit aquarium)
  expect aquarium.escapes == if lets_go { 0 } else { 1 }
}

// Few holds make a heap, so this starts from one that does, and departs from it part of the way in.
// It shifts a hand a little, and may choose another knot, handle it roughly or let go.
fn vary(edit aquarium: Aquarium, seed: Int) {
  var rng = random.new(u64(seed))
  for _ in 0..120 + rng.below(240) { aquarium.advance(frame) }
  hand = rng.below(2)
  shift = Vector { x: rng.float() - 0.5, y: rng.float() - 0.5 } * 20.0
  aquarium.aim(hand, aquarium.gloves[hand].target + shift)
  choices: List<Kind?> = [none, :overhand, :figure_eight]
  aquarium.choose_knot(choices[seed % 3])
  for _ in 0..rng.below(3) {
    aquarium.advance(rng.float())
    meddle(edit aquarium, edit rng)
  }

  if rng.chance(0.3) {
    for each_hand in 0..2 { aquarium.release(each_hand) }
  }
}

test "whatever heap a hold leaves, and whichever knot is chosen, it gets free and clean" {
  set_time_limit(5m)
  var aquarium = if each(false, true) { hauled_on_overhand() } else { held_low_by_the_rocks() }
  vary(edit aquarium, each(0..12))
  expect_free_and_clean(edit aquarium)
}
