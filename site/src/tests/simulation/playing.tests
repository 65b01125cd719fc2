// What the simulation's tests share: ways to set the hagfish up, and to play on and check it.
import ../../aquarium { Aquarium }
import ../../body { Bead }
import ../../commentary
import ../../helpers { frame, hauled_over_the_rocks, tangle_of }
import ../../instinct { Activity }
import ../../physics { tick }
import ../../tank { Tank }

pub fn held_at(beads: [Bead], aspect: F64 = 2.0) -> Aquarium {
  var aquarium = Aquarium(Tank.shaped(aspect))
  for hand, bead in beads { aquarium.grab(hand, bead) }
  aquarium
}

pub fn hauled_on_overhand() -> Aquarium {
  var aquarium = hauled_over_the_rocks()
  aquarium.choose_knot(:overhand)
  aquarium
}

// Plays a frame. The body has to be really knotted while it has a whole knot, and really untied as
// soon as a knot has gone.
fn play_checking_tied(edit aquarium: Aquarium) {
  had_knot = aquarium.fish.knot is not none
  aquarium.advance(frame)
  if aquarium.fish.has_whole_knot() {
    expect tangle_of(aquarium.physics.places) == :tied
  } else if had_knot and aquarium.fish.knot is none {
    expect tangle_of(aquarium.physics.places) == :untied
  }
}

// Plays until the hagfish is free and untied, and returns what it did on the way.
pub fn play_out(edit aquarium: Aquarium, within: F64 = 16.0) -> List<Activity> {
  var story = List<Activity>()
  deadline = aquarium.seconds + within
  while aquarium.is_held_or_knotted() {
    expect aquarium.seconds < deadline
    if story.last() != aquarium.activity() { story.push(aquarium.activity()) }
    play_checking_tied(edit aquarium)
  }

  story
}

pub fn play_until(edit aquarium: Aquarium, activity: Activity) {
  deadline = aquarium.seconds + 20.0
  while aquarium.activity() != activity {
    expect aquarium.seconds < deadline
    play_checking_tied(edit aquarium)
  }
}

// Plays until a knot that's being tied has this many beads on the body.
pub fn tie_until(edit aquarium: Aquarium, beads: Int) {
  play_until(edit aquarium, :tying)
  while aquarium.fish.knot?.end() != beads {
    expect aquarium.activity() == :tying
    aquarium.advance(frame)
  }
}

// Plays until a knot that's been given up has gone. It has to leave by the tail, a bead at a time,
// and leave every hand where it is.
pub fn play_giving_up(edit aquarium: Aquarium) {
  grips = copy aquarium.fish.grips
  deadline = aquarium.seconds + 3.5
  expect aquarium.activity() == :giving_up
  var end = aquarium.fish.knot?.end() else 0
  while aquarium.activity() == :giving_up {
    now = aquarium.fish.knot?.end() else 0
    expect end - 1 <= now <= end and aquarium.seconds < deadline
    end = now
    expect aquarium.fish.grips == grips
    for hand, grip in grips {
      if grip is some(bead) { expect aquarium.gloves[hand].position == F64(bead) }
    }

    aquarium.advance(tick)
  }

  expect end == 1 and tangle_of(aquarium.physics.places) == :untied
}

// Plays a frame, and checks that whatever it does is a move of its own.
pub fn play_checking_moves(edit aquarium: Aquarium) {
  before = copy aquarium
  aquarium.advance(frame)
  expect aquarium.ticks > before.ticks

  // A heap that comes loose doesn't spring open. This is the body's thickness.
  if before.activity().gait() == :slithering and aquarium.activity().gait() == :slithering {
    for bead, place in aquarium.physics.places {
      expect (place - before.physics.places[bead]).length() < 27.0
    }
  }

  knot = aquarium.fish.knot else return
  if knot.is_whole() {
    expect commentary.knot_passes(aquarium) == knot.kind.passes()
  }

  if aquarium.chosen_kind is some(kind) and before.fish.knot is none { expect knot.kind == kind }
}

pub const two_minutes = 120.0

pub fn is_clean(aquarium: Aquarium) -> Bool {
  not aquarium.is_held_or_knotted()
    and not aquarium.fish.is_slimy()
    and not aquarium.lookout.sees_tangle
    and tangle_of(aquarium.physics.places) == :untied
}

// It has two minutes to get out of any hands, and two more to be rid of any knot, tangle and slime.
pub fn expect_free_and_clean(edit aquarium: Aquarium) {
  left_at = aquarium.seconds
  while aquarium.fish.is_held() {
    expect aquarium.seconds < left_at + two_minutes
    play_checking_moves(edit aquarium)
  }

  freed_at = aquarium.seconds
  while not is_clean(aquarium) {
    expect aquarium.seconds < freed_at + two_minutes
    play_checking_moves(edit aquarium)
  }
}
