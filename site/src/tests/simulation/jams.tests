// However its knot jams, the hagfish gets free and clean once it's left alone.
// instinct.tests tries the same rule with no physics, where any knot can be made to jam.
import random
import ../../aquarium { Aquarium }
import ../../commentary
import ../../helpers { frame, hauled_over_the_rocks, headline_of, held_low_by_the_rocks, meddle }
import ../../knots { Kind }
import ../../vector { Vector }
import ./playing {
  expect_free_and_clean, hauled_on_overhand, is_clean, play_checking_moves, two_minutes,
}

test "it gets free even when its knot has jammed against a stray one, behind a rock" {
  set_time_limit(2m)
  var aquarium = hauled_over_the_rocks()
  var has_jammed = false
  while aquarium.fish.is_held() {
    expect aquarium.seconds < 75.0
    aquarium.advance(frame)
    has_jammed = has_jammed or aquarium.activity() == :backing_off
  }

  expect has_jammed and aquarium.escapes == 1
}

test "with its knot jammed both ways it still gets free and clean, or just clean if it's let go" {
  set_time_limit(3m)
  var aquarium = held_low_by_the_rocks()
  if each(false, true) {
    for _ in 0..30 * 60 { play_checking_moves(edit aquarium) }
    for hand in 0..2 { aquarium.release(hand) }
  }

  expect_free_and_clean(edit aquarium)
  expect aquarium.escapes == 1
}

test "the placard follows a knot that jams both ways, whether the hands keep hold or let go" {
  set_time_limit(3m)
  lets_go = each(false, true)
  var aquarium = held_low_by_the_rocks(), story = List<Text>()
  while aquarium.is_held_or_knotted() {
    expect aquarium.seconds < two_minutes
    headline = headline_of(aquarium)
    if story.last() != headline { story.push(headline) }
    if headline == "Working the knot loose" { expect not aquarium.fish.is_held() }
    if headline == "Wriggling out, knot and all" {
      expect aquarium.fish.is_held() and aquarium.fish.has_whole_knot()
      if lets_go {
        for hand in 0..2 { aquarium.release(hand) }
      }
    }

    play_checking_moves(edit aquarium)
  }

  expect story[3..7] == [
    "Levering itself free",
    "The knot has jammed",
    "Wriggling out, knot and all",
    "Working the knot loose",
  ]
  expect_free_and_clean(edit aquarium)
  expect aquarium.escapes == if lets_go { 0 } else { 1 }
}

test "once a jammed knot is worked loose, it straightens out, untangles and wipes itself" {
  set_time_limit(3m)
  var aquarium = held_low_by_the_rocks(), story = List<Text>()
  for _ in 0..30 * 60 {
    play_checking_moves(edit aquarium)
    if story.last() != headline_of(aquarium) { story.push(headline_of(aquarium)) }
  }

  loosening = story.find("Working the knot loose") else panic("it jams both ways")
  expect story[loosening + 1..] == [
    "The knot has jammed", "Straightening out", "In a tangle", "Straightening out", "It got away",
    "Limp, and covered in slime", "Tying a figure-eight knot", "Sliding the knot along",
    "Slipping the knot off", "It got away",
  ]
  expect is_clean(aquarium) and aquarium.escapes == 1
}

test "grabbed on either side of a knot that it's working loose, it wriggles out again at once" {
  set_time_limit(2m)
  var aquarium = held_low_by_the_rocks()
  while headline_of(aquarium) != "Working the knot loose" {
    expect aquarium.seconds < two_minutes
    aquarium.advance(frame)
  }

  expect aquarium.escapes == 1

  // Bead 2 is in the knot, so the fingers skid behind that.
  (bead, held) = each((74, 74), (2, 0))
  aquarium.grab(0, bead)
  expect aquarium.fish.grips == [some(held), none]
  deadline = aquarium.seconds + 1.0
  while aquarium.fish.is_held() {
    expect headline_of(aquarium) == "Wriggling out, knot and all"
    expect commentary.knot_passes(aquarium) == Kind.overhand.passes()
    play_checking_moves(edit aquarium)
    expect aquarium.seconds < deadline
  }

  expect headline_of(aquarium) == "Working the knot loose" and aquarium.escapes == 2
  expect commentary.knot_passes(aquarium) == Kind.overhand.passes()
}

// Few holds make a heap, so this starts from one that does, and departs from it part of the way in.
// It shifts a hand a little, and may choose another knot, handle it roughly or let go.
fn vary(edit aquarium: Aquarium, seed: Int) {
  var rng = random.new(u64(seed))
  for _ in 0..120 + rng.below(240) { aquarium.advance(frame) }
  hand = rng.below(2)
  shift = Vector { x: rng.float() - 0.5, y: rng.float() - 0.5 } * 20.0
  aquarium.aim(hand, aquarium.gloves[hand].target + shift)
  choices: List<Kind?> = [none, :overhand, :figure_eight]
  aquarium.choose_knot(choices[seed % 3])
  for _ in 0..rng.below(3) {
    aquarium.advance(rng.float())
    meddle(edit aquarium, edit rng)
  }

  if rng.chance(0.3) {
    for each_hand in 0..2 { aquarium.release(each_hand) }
  }
}

test "whatever heap a hold leaves, and whichever knot is chosen, it gets free and clean" {
  set_time_limit(5m)
  var aquarium = if each(false, true) { hauled_on_overhand() } else { held_low_by_the_rocks() }
  vary(edit aquarium, each(0..12))
  expect_free_and_clean(edit aquarium)
}
