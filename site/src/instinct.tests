import random
import ./helpers { body_shaped, straight_body, tangle_of }
import ./physics { Physics }

test "a knot that won't form is backed off the tail, and tried again further along" {
  // With no physics, the body stays straight however hard the muscles work.
  var fish = Hagfish(straight_body()), instinct = Instinct(), story = List<Activity>()
  fish.grab(0, 40)
  for _ in 0..360 * 11 {
    instinct.act(edit fish, false, none, false)
    if story.last() != instinct.activity(fish, false) { story.push(instinct.activity(fish, false)) }
  }

  expect story == [:startled, :tying, :backing_off, :startled, :shifting, :tying]
  expect fish.grips[0] == 57
}

test "a jam is forgotten once it's let go, so the next grip gets a knot where it is" {
  var fish = Hagfish(straight_body()), instinct = Instinct()
  fish.grab(0, 40)
  while instinct.activity(fish, false) != :shifting { instinct.act(edit fish, false, none, false) }
  fish.release(0)
  instinct.act(edit fish, false, none, false)
  fish.grab(0, 50)
  while fish.knot is none { instinct.act(edit fish, false, none, false) }
  expect fish.grips[0] == 50
}

// What it does for this many seconds with no physics, when it has been put down slimy.
fn story_when_slimy(seconds: Int, is_tangled: Bool) -> List<Activity> {
  var fish = Hagfish(straight_body()), instinct = Instinct(), story = List<Activity>()
  fish.shed(60, 100)
  for _ in 0..360 * seconds {
    instinct.act(edit fish, false, none, is_tangled)
    activity = instinct.activity(fish, is_tangled)
    if story.last() != activity { story.push(activity) }
  }

  story
}

test "it doesn't try to wipe itself through a tangle, and straightens out if a wiping knot jams" {
  expect story_when_slimy(60, true) == [:untangling]
  expect story_when_slimy(32, false)
    == [:swimming, :resting, :tying, :backing_off, :untangling, :resting, :tying]
}

// With no physics, the body keeps its shape. So a knot either never forms, or forms and then jams.
type Start = Int where 0 <= it <= 3

test "it gets out of any hands within a minute, even if every knot that it tries jams" (
  first: Bead,
  second: Bead?,
  shape: Kind?,
  start: Start,
  chosen_kind: Kind?,
) {
  var fish = Hagfish(if shape is some(kind) { body_shaped(kind, start) } else { straight_body() })
  fish.grab(0, first)
  if second is some(bead) { fish.grab(1, bead) }
  var instinct = Instinct()
  for _ in 0..360 * 60 {
    if not fish.is_held() { break }
    instinct.act(edit fish, false, chosen_kind, false)
    if chosen_kind is some(kind) and fish.knot is some(knot) { expect knot.kind == kind }
  }

  expect not fish.is_held()
}

test "it gets out of any hands within a minute, wherever along it a whole knot seizes up" {
  set_time_limit(3m)
  straight_in_water = body_shaped(:overhand, bead_count, height: 500.0)
  var rng = random.new(1), fish = Hagfish(straight_in_water)
  var physics = Physics(fish.body), instinct = Instinct(), last_start = -1
  tank = Tank { width: 3000.0, depth: 1000.0, rocks: [] }
  kind = each(Kind.overhand, Kind.figure_eight)
  expect instinct.start_knot(edit fish, kind)
  while fish.knot is some(knot) and knot.end() < bead_count {
    // At each bead, a copy has its body stop moving, and is grabbed on either side of the knot.
    if knot.start > last_start {
      last_start = knot.start
      var seized = copy fish, its_instinct = copy instinct
      for hand in 0..=rng.below(2) { seized.grab(hand, rng.below(bead_count)) }
      for _ in 0..360 * 60 {
        if seized.is_held() { its_instinct.act(edit seized, false, kind, false) }
      }

      expect not seized.is_held()
    }

    instinct.act(edit fish, false, kind, false)
    sliding = copy fish.knot
    physics.advance(edit fish, tank, :ordinary, (edit next) => {
      instinct.flex(edit next, sliding, :sliding, tank, 0.0)
    })
  }

  expect last_start == bead_count - kind.size - 1
}

test "a whole knot that's sent back as jammed runs off the tail, and leaves the body untied" {
  kind = each(Kind.overhand, Kind.figure_eight)
  tank = Tank { width: 3000.0, depth: 1000.0, rocks: [] }
  var fish = Hagfish(body_shaped(kind, 0, height: 500.0))
  expect fish.start_knot(kind)
  while fish.knot?.start != 0 { expect fish.slide_knot(:headward) }
  var physics = Physics(fish.body), instinct = Instinct()
  while instinct.jam.stage != :one_way { instinct.jam.note_stuck() }
  expect tangle_of(physics.places) == :tied

  for ticks in 0..360 * 4 {
    instinct.act(edit fish, false, none, false)
    knot = copy fish.knot else break
    expect instinct.activity(fish, false) == :backing_off
    physics.advance(edit fish, tank, :ordinary, (edit next) => {
      instinct.flex(edit next, knot, :backing_off, tank, F64(ticks) * tick)
    })
  }

  expect fish.knot is none and tangle_of(physics.places) == :untied
}
