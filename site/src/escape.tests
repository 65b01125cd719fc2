// Whole escapes, with the rules, the physics and the animal's instincts all at work.
import random
import ./aquarium { Aquarium }
import ./body { Bead }
import ./commentary
import ./crossings
import ./hagfish { Hand }
import ./helpers { frame, hauled_over_the_rocks, meddle, tangle_of }
import ./instinct { Activity }
import ./knots { Kind }
import ./physics { tick }
import ./tank { Tank }
import ./vector { Vector, along }

fn held_at(beads: [Bead], aspect: F64 = 2.0) -> Aquarium {
  var aquarium = Aquarium(Tank.shaped(aspect))
  for hand, bead in beads { aquarium.grab(hand, bead) }
  aquarium
}

// Plays a frame. The body has to be really knotted while it has a whole knot, and really untied as
// soon as a knot has gone.
fn play_checking_tied(edit aquarium: Aquarium) {
  had_knot = aquarium.fish.knot is not none
  aquarium.advance(frame)
  if aquarium.fish.has_whole_knot() {
    expect tangle_of(aquarium.physics.places) == :tied
  } else if had_knot and aquarium.fish.knot is none {
    expect tangle_of(aquarium.physics.places) == :untied
  }
}

// Plays until the hagfish is free and untied, and returns what it did on the way.
fn play_out(edit aquarium: Aquarium, within: F64 = 16.0) -> List<Activity> {
  var story = List<Activity>()
  deadline = aquarium.seconds + within
  while aquarium.is_struggling() {
    expect aquarium.seconds < deadline
    if story.last() != aquarium.activity() { story.push(aquarium.activity()) }
    play_checking_tied(edit aquarium)
  }

  story
}

fn play_until(edit aquarium: Aquarium, activity: Activity) {
  deadline = aquarium.seconds + 20.0
  while aquarium.activity() != activity {
    expect aquarium.seconds < deadline
    play_checking_tied(edit aquarium)
  }
}

test "held by the neck, it ties a knot, slides it up, levers itself free and unties" {
  var aquarium = held_at([65])
  expect play_out(edit aquarium) == [:startled, :tying, :sliding, :levering, :slipping_off]
  expect aquarium.escapes == 1 and aquarium.activity() == :swimming
  expect crossings.passes(aquarium.fish.body.beads, 0, 81) == []
}

// What stands in for the list of crossings whenever that's empty, until the hagfish is free.
fn words_for_no_crossings(edit aquarium: Aquarium) -> List<Text> {
  var said = List<Text>()
  while aquarium.is_struggling() {
    words: Text = commentary.why_no_passes(aquarium)
    if commentary.knot_passes(aquarium).is_empty() and said.last() != words { said.push(words) }
    aquarium.advance(frame)
  }

  said
}

test "an empty list of crossings says whether a knot is on its way, or on its way off" {
  var aquarium = held_at([74])
  expect words_for_no_crossings(edit aquarium) == [
    "None just now. As a knot slides, this list never changes.",
    "None yet. They appear as the tail threads through its loop.",
    "None left. The last of the loop is slipping off the head.",
  ]

  aquarium.grab(0, 74)
  tie_until(edit aquarium, 20)
  aquarium.grab(1, 8)
  expect words_for_no_crossings(edit aquarium)[0]
    == "None left. The loop is running back off the tail."
}

test "held by the tail, it first backs through the hand until it has room" {
  var aquarium = held_at([4])
  play_until(edit aquarium, :tying)
  expect aquarium.fish.grips[0] == 35
  expect play_out(edit aquarium) == [:tying, :levering, :slipping_off]
}

test "it gets free wherever it's held" {
  var aquarium = held_at([each(0, 20, 34, 35, 50, 79, 80)], aspect: 0.7)
  aquarium.hold_up(0)
  expect play_out(edit aquarium).has(:levering)
}

test "one knot gets it out of two hands, even if they stretch it" {
  var aquarium = held_at([40, each(40, 41, 60, 80)])
  aquarium.aim(0, Vector { x: -400.0, y: -400.0 })
  aquarium.aim(1, Vector { x: 400.0, y: -400.0 })
  expect play_out(edit aquarium).count(activity => activity == :tying) == 1
  expect aquarium.escapes == 1
}

// Pulls two hands this far apart in open water, each toward its own end of the body.
fn pull_apart(edit aquarium: Aquarium, rear: Hand, span: F64) {
  aquarium.aim(rear, Vector { x: -span / 2.0, y: -450.0 })
  aquarium.aim(1 - rear, Vector { x: span / 2.0, y: -450.0 })
}

test "backing through one hand pulls it through the other, but only once the slack has run out" {
  // It backs from bead 10 to bead 35. A link is 13 units long, so 20 links just reach 260.
  (span, front) = each((100.0, 50), (260.0, 55), (261.0, 56), (450.0, 70))
  rear: Hand = each(0, 1)
  var aquarium = held_at(if rear == 0 { [10, 50] } else { [50, 10] })
  pull_apart(edit aquarium, rear, span)
  play_until(edit aquarium, :tying)
  expect aquarium.fish.grips[rear] == 35 and aquarium.fish.grips[1 - rear] == front
}

test "a hand that's one bead behind the other doesn't jump past it when the body is taut" {
  rear: Hand = each(0, 1)
  var aquarium = held_at(if rear == 0 { [10, 11] } else { [11, 10] })
  pull_apart(edit aquarium, rear, 100.0)
  while aquarium.fish.grips[rear] == 10 { aquarium.advance(tick) }
  expect aquarium.fish.grips[rear] == 11 and aquarium.fish.grips[1 - rear] == 12
}

test "two hands that pull apart from one bead are parted as it backs through them" {
  var aquarium = held_at([10, 10])
  pull_apart(edit aquarium, 0, 100.0)
  play_until(edit aquarium, :tying)
  expect aquarium.fish.grips == [some(35), some(36)]
}

test "a taut body can be pulled right out of the front hand with no knot, which isn't yet an escape" {
  var aquarium = held_at([8, 74])
  pull_apart(edit aquarium, 0, 700.0)
  while aquarium.fish.grips[1] is not none {
    expect aquarium.activity() is :startled | :squirming
    aquarium.advance(tick)
  }

  // 700 units take 54 links, and there are only 53 between bead 27 and the head.
  expect aquarium.fish.grips[0] == 27 and aquarium.escapes == 0
  expect play_out(edit aquarium) == [:squirming, :tying, :levering, :slipping_off]
  expect aquarium.escapes == 1
}

test "a knot that levers the rear hand pulls a taut body through the front hand too" {
  var aquarium = held_at([35, 60])
  pull_apart(edit aquarium, 0, 260.0)
  while aquarium.fish.grips[1] is some(front) {
    rear = aquarium.fish.grips[0] else panic("the rear hand is the last to lose hold")
    expect front == max(60, rear + 20) and aquarium.seconds < 16.0
    aquarium.advance(tick)
  }

  expect aquarium.fish.grips[0] == 61 and aquarium.activity() == :levering
}

test "a hand that grabs behind the knot gets a knot of its own" {
  var aquarium = held_at([70])
  play_until(edit aquarium, :levering)
  aquarium.grab(1, 10)
  expect play_out(edit aquarium, within: 25.0).count(activity => activity == :tying) == 1
  expect aquarium.escapes == 1
}

// Plays until a knot that's being tied has this many beads on the body.
fn tie_until(edit aquarium: Aquarium, beads: Int) {
  play_until(edit aquarium, :tying)
  while aquarium.fish.knot?.end() != beads {
    expect aquarium.activity() == :tying
    aquarium.advance(frame)
  }
}

// Plays until a knot that's been given up has gone. It has to leave by the tail, a bead at a time,
// and leave every hand where it is.
fn play_giving_up(edit aquarium: Aquarium) {
  grips = copy aquarium.fish.grips
  deadline = aquarium.seconds + 3.5
  expect aquarium.activity() == :giving_up
  var end = aquarium.fish.knot?.end() else 0
  while aquarium.activity() == :giving_up {
    now = aquarium.fish.knot?.end() else 0
    expect end - 1 <= now <= end and aquarium.seconds < deadline
    end = now
    expect aquarium.fish.grips == grips
    for hand, grip in grips {
      if grip is some(bead) { expect aquarium.gloves[hand].position == F64(bead) }
    }

    aquarium.advance(tick)
  }

  expect end == 1 and tangle_of(aquarium.physics.places) == :untied
}

test "fingers that grab a half-tied loop skid off it, and stay put while it runs off the tail" {
  var aquarium = held_at([74])
  aquarium.hold_up(0)
  while commentary.knot_passes(aquarium).is_empty() { aquarium.advance(frame) }
  knot = copy aquarium.fish.knot else panic("its crossing is listed")
  aquarium.grab(1, knot.end() / 2)
  expect aquarium.fish.grips[1] == knot.end() and knot.end() < 35
  play_giving_up(edit aquarium)
  expect play_out(edit aquarium) == [:squirming, :tying, :levering, :slipping_off]
}

test "a grab that leaves a half-tied knot just enough room, or more, doesn't disturb it" {
  var aquarium = held_at([74])
  tie_until(edit aquarium, 5)
  bead = each(35, 44)
  aquarium.grab(1, bead)
  tying: List<Activity> = if bead == 35 { [:tying] } else { [:tying, :sliding] }
  expect play_out(edit aquarium) == tying + [:levering, :slipping_off]
  expect aquarium.escapes == 1
}

test "a grab that leaves a half-tied knot one bead too few has it given up" {
  var aquarium = held_at([74])
  tie_until(edit aquarium, each(1, 5, 34))
  aquarium.grab(1, 34)
  play_giving_up(edit aquarium)
  expect aquarium.activity() == :squirming
}

test "a figure-eight that loses its room gives way to an overhand knot that fits" {
  var aquarium = held_at([74])
  _ = play_out(edit aquarium)
  aquarium.grab(0, 74)
  tie_until(edit aquarium, each(10, 40))
  expect aquarium.fish.knot?.kind == :figure_eight
  aquarium.grab(1, 44)
  play_giving_up(edit aquarium)
  expect aquarium.fish.knot?.kind == :overhand and aquarium.fish.free_tail() == 44
  _ = play_out(edit aquarium)
  expect aquarium.escapes == 2
}

test "a knot stays given up if the hand lets go again" {
  var aquarium = held_at([74])
  tie_until(edit aquarium, 20)
  aquarium.grab(1, 8)
  aquarium.release(1)
  play_giving_up(edit aquarium)
  expect play_out(edit aquarium) == [:tying, :sliding, :levering, :slipping_off]
}

test "a first grip that spoils a wiping knot is put up with for as long as any other" {
  var aquarium = held_at([50])
  aquarium.advance(0.5)
  aquarium.release(0)
  tie_until(edit aquarium, 20)
  aquarium.grab(0, 30)
  play_giving_up(edit aquarium)
  expect play_out(edit aquarium) == [:startled, :squirming, :tying, :levering, :slipping_off]
}

test "a whole knot slides on unchanged when the tail is grabbed behind it" {
  var aquarium = held_at([74])
  play_until(edit aquarium, :sliding)
  aquarium.advance(1.0)
  aquarium.grab(1, 8)
  while aquarium.fish.grips[0] is not none {
    expect aquarium.activity() is :sliding | :levering and aquarium.fish.grips[1] == 8
    expect commentary.knot_passes(aquarium) == Kind.overhand.passes()
    aquarium.advance(frame)
  }

  expect play_out(edit aquarium)
    == [:slipping_off, :startled, :squirming, :tying, :levering, :slipping_off]
}

test "whenever and wherever a half-tied knot loses its room, the hagfish still gets free" {
  set_time_limit(3m)
  var rng = random.new(each(1, 2, 3, 4, 5, 6))
  var aquarium = held_at([35 + rng.below(46)])
  tie_until(edit aquarium, 1 + rng.below(34))
  hand = rng.below(2)
  aquarium.grab(hand, rng.below(35))
  aquarium.aim(hand, Vector { x: 1600.0 * (rng.float() - 0.5), y: -800.0 * rng.float() })
  play_giving_up(edit aquarium)
  story = play_out(edit aquarium)
  expect story.count(activity => activity == :tying) == 1 and not story.has(:backing_off)
  expect aquarium.escapes == 1
}

test "being let go isn't an escape, and the knot still runs off the head" {
  var aquarium = held_at([70])
  play_until(edit aquarium, :sliding)
  aquarium.release(0)
  expect play_out(edit aquarium) == [:sliding, :slipping_off]
  expect aquarium.escapes == 0 and aquarium.activity() == :resting
}

test "the whole body shows just the knot's crossings as it slides, for each kind in turn" {
  var aquarium = held_at([])
  for kind in [Kind.overhand, Kind.figure_eight] {
    aquarium.grab(0, 80)
    aquarium.hold_up(0)
    play_until(edit aquarium, :sliding)
    while aquarium.activity() == :sliding {
      expect crossings.passes(aquarium.fish.body.beads, 0, 81) == kind.passes()
      aquarium.advance(frame)
    }

    _ = play_out(edit aquarium)
  }
}

test "a figure-eight that's given up when it's all but tied leaves the body untied" {
  var aquarium = held_at([74])
  _ = play_out(edit aquarium)
  aquarium.grab(0, 74)
  tie_until(edit aquarium, 46)
  expect tangle_of(aquarium.physics.places) == :tied
  aquarium.grab(1, 46)
  play_giving_up(edit aquarium)
}

test "the knot is pressed against the fingers while it levers" {
  var aquarium = held_at([45])
  play_until(edit aquarium, :levering)
  aquarium.advance(1.5)
  knot = aquarium.fish.knot else panic("it's still levering")

  // The 14th bead of an overhand knot is on the loop that faces the head.
  gap = (aquarium.physics.places[knot.start + 13] - aquarium.gloves[0].place).flat().length()
  expect gap < 34.0
}

test "it waits longer while it's being carried, but not for ever" {
  var aquarium = held_at([60])
  while aquarium.activity() == :startled {
    aquarium.aim(0, Vector { y: -450.0 } + Vector.at_angle(3.0 * aquarium.seconds) * 120.0)
    aquarium.advance(frame)
  }

  expect 3.0 < aquarium.seconds < 4.0
}

test "a grab draws slime, which the knot wipes off and leaves to dissolve in the water" {
  var aquarium = held_at([50])
  play_until(edit aquarium, :tying)
  expect aquarium.fish.coat[50] == 100
    and aquarium.fish.coat[70] > 0
    and aquarium.fish.coat[10] == 0
  expect aquarium.slime.threads.count(thread => thread.root is not none) == 51
  expect aquarium.slime.threads.any(thread => (thread.nodes[8] - thread.nodes[0]).length() > 80.0)

  _ = play_out(edit aquarium)
  expect not aquarium.fish.is_slimy()
  expect aquarium.slime.threads.count(thread => thread.root is none) == 51
  aquarium.advance(8.0)
  expect aquarium.slime.threads.is_empty()
}

test "if it's put down slimy, it ties a knot just to wipe itself" {
  var aquarium = held_at([50])
  aquarium.advance(0.5)
  aquarium.release(0)
  play_until(edit aquarium, :tying)
  expect aquarium.fish.is_slimy()
  expect play_out(edit aquarium) == [:tying, :sliding, :slipping_off]
  expect not aquarium.fish.is_slimy() and aquarium.escapes == 0
}

// Holds it by the head until it's free, and returns the knot that it tied.
fn knot_of_an_escape(edit aquarium: Aquarium) -> Kind? {
  aquarium.grab(0, 74)
  aquarium.hold_up(0)
  play_until(edit aquarium, :tying)
  kind = copy aquarium.fish.knot?.kind
  expect play_out(edit aquarium) == [:tying, :sliding, :levering, :slipping_off]
  kind
}

test "it ties the chosen knot every time, and with none chosen goes by its last" {
  (chosen, other) = each((Kind.overhand, Kind.figure_eight), (Kind.figure_eight, Kind.overhand))
  var aquarium = held_at([])
  aquarium.choose_knot(chosen)
  for _ in 0..2 { expect knot_of_an_escape(edit aquarium) == chosen }
  aquarium.choose_knot(none)
  expect knot_of_an_escape(edit aquarium) == other
  expect knot_of_an_escape(edit aquarium) == chosen
}

test "wherever it's held, it makes room for a chosen figure-eight and gets free by it" {
  set_time_limit(2m)
  bead = each(0, 35, 46, 47, 80)
  var aquarium = held_at([bead], aspect: each(0.7, 2.4))
  aquarium.choose_knot(:figure_eight)
  aquarium.hold_up(0)
  play_until(edit aquarium, :tying)
  expect aquarium.fish.knot?.kind == :figure_eight and aquarium.fish.grips[0] == max(bead, 47)
  story = play_out(edit aquarium)
  expect story.has(:levering) and story.count(activity => activity == :tying) == 1
}

test "a chosen figure-eight that loses its room doesn't give way to an overhand knot" {
  var aquarium = held_at([74])
  aquarium.choose_knot(:figure_eight)
  tie_until(edit aquarium, 10)
  aquarium.grab(1, 44)
  play_giving_up(edit aquarium)
  expect aquarium.activity() == :squirming
  play_until(edit aquarium, :tying)
  expect aquarium.fish.knot?.kind == :figure_eight and aquarium.fish.free_tail() == 47
}

test "choosing leaves a knot that's under way as it is, and decides the next" {
  var aquarium = held_at([74])
  tie_until(edit aquarium, each(5, 34))
  var unchosen = copy aquarium
  aquarium.choose_knot(:figure_eight)
  expect play_out(edit aquarium) == play_out(edit unchosen) and aquarium.fish == unchosen.fish
  aquarium.choose_knot(:overhand)
  expect knot_of_an_escape(edit aquarium) == :overhand
}

test "it wipes itself with the chosen knot" {
  kind = each(Kind.overhand, Kind.figure_eight)
  var aquarium = held_at([])
  aquarium.choose_knot(kind)
  for _ in 0..2 {
    aquarium.grab(0, 44)
    aquarium.advance(0.5)
    aquarium.release(0)
    play_until(edit aquarium, :tying)
    expect aquarium.fish.knot?.kind == kind
    expect play_out(edit aquarium) == [:tying, :sliding, :slipping_off]
    expect not aquarium.fish.is_slimy() and aquarium.escapes == 0
  }
}

test "what the placard says of the room that it needs, and of a fancier knot, suits the choice" {
  (chosen, need, hint) = each<(Kind?, Text, Text)>(
    (none, "A knot takes 26 cm", "Held by the head, it has room for a fancier knot."),
    (:overhand, "A knot takes 26 cm", "For a fancier knot, choose Figure-eight."),
    (:figure_eight, "A figure-eight takes 35 cm", "it has to make room for its knot."),
  )
  var aquarium = held_at([8])
  aquarium.choose_knot(chosen)
  play_until(edit aquarium, :squirming)
  expect commentary.caption(aquarium).detail.starts_with(need)
  _ = play_out(edit aquarium)
  expect commentary.caption(aquarium).detail.ends_with(hint)
}

test "it gets free even when its knot has jammed against a stray one, behind a rock" {
  set_time_limit(2m)
  var aquarium = hauled_over_the_rocks()
  var has_jammed = false
  while aquarium.fish.is_held() {
    expect aquarium.seconds < 75.0
    aquarium.advance(frame)
    has_jammed = has_jammed or aquarium.activity() == :backing_off
  }

  expect has_jammed and aquarium.escapes == 1
}

fn headline_at(edit aquarium: Aquarium, seconds: F64) -> Text {
  while aquarium.seconds < seconds { aquarium.advance(frame) }
  commentary.caption(aquarium).headline
}

test "the placard owns up to a stray knot, except while the hagfish has one of its own" {
  set_time_limit(2m)
  var aquarium = hauled_over_the_rocks()
  expect headline_at(edit aquarium, 30.0) == "Tying a figure-eight knot"
  expect headline_at(edit aquarium, 45.5) == "In a tangle" and aquarium.fish.is_held()
  expect commentary.caption(aquarium).detail.ends_with("strayed through a loop of itself.")
  expect headline_at(edit aquarium, 50.0) == "In a tangle"
  expect commentary.caption(aquarium).detail.ends_with("slithering through the loops to undo it.")
  expect headline_at(edit aquarium, 58.0) == "It got away"
  expect tangle_of(aquarium.physics.places) == :untied and aquarium.escapes == 1
}

test "however the window changes, an escape or a wiping goes just as if it hadn't" {
  set_time_limit(3m)
  var rng = random.new(each(1, 2, 3))
  var calm = held_at([rng.below(81)], aspect: 0.5 + 2.0 * rng.float())
  if each(false, true) {
    calm.advance(0.5)
    calm.release(0)
    play_until(edit calm, :tying)
  }

  var resized = copy calm
  while calm.is_struggling() {
    expect calm.seconds < 30.0
    resized.refit(Tank.shaped((6.0 * (rng.float() - 0.5)).exp()))
    calm.advance(frame)
    resized.advance(frame)
    expect resized.fish == calm.fish and resized.slime.threads == calm.slime.threads
    expect resized.gloves == calm.gloves and resized.escapes == calm.escapes
  }
}

// The least distance between parts of the body that aren't neighbors, found by brute force.
fn narrowest_gap(places: [Vector]) -> F64 {
  var least = F64.infinity()
  for a in 0..=160 {
    for b in a + 6..=160 {
      least = min(least, (along(places, F64(a) / 2.0) - along(places, F64(b) / 2.0)).length())
    }
  }

  least
}

test "however roughly it's handled, it stays whole and gets free in the end" {
  set_time_limit(5m)

  // The seed 161 once left some beads stuck for good, asking for strides that were always refused.
  var rng = random.new(each(1, 2, 3, 4, 5, 161))
  var aquarium = held_at([50])
  for _ in 0..30 {
    meddle(edit aquarium, edit rng)
    aquarium.advance(0.4)
    expect narrowest_gap(aquarium.physics.places) > 15.9

    // A flailing end may lie behind a loop just now, which leaves the knot only loosely tied.
    if aquarium.fish.has_whole_knot() { expect tangle_of(aquarium.physics.places) != :untied }
  }

  _ = play_out(edit aquarium, within: 30.0)
}

// Plays for 40 s with one calm hand, or for an odd seed with rough handling, and checks the placard
// against the body at every frame. Returns whether the placard ever spoke of a tangle.
fn play_and_check_placard(seed: u64) -> Bool {
  var rng = random.new(seed)
  var aquarium = held_at([], aspect: 0.5 + 2.0 * rng.float())
  aquarium.advance(14.0 * rng.float())
  aquarium.grab(0, rng.below(81))
  aquarium.aim(0, Vector { x: 1600.0 * (rng.float() - 0.5), y: -800.0 * rng.float() })

  // The frames for which it has been tangled, and for which it hasn't.
  var tangled = 0, clear = 0, has_said_so = false
  for step in 0..1200 {
    if seed % 2 == 1 and step < 360 and step % 12 == 0 { meddle(edit aquarium, edit rng) }
    aquarium.advance(frame)
    has_knot = aquarium.fish.knot is not none
    is_tangled = not has_knot and tangle_of(aquarium.physics.places) == :tied
    (tangled, clear) = if is_tangled { (tangled + 1, 0) } else { (0, clear + 1) }
    says_so = commentary.caption(aquarium).headline == "In a tangle"
    if tangled > 15 { expect says_so }
    if clear > 15 or has_knot { expect not says_so }
    has_said_so = has_said_so or says_so
  }

  has_said_so
}

test "the placard speaks of a tangle after half a second of one, and stops as soon after" {
  set_time_limit(5m)

  // Tangles are rare, so these seeds were searched for. In 2401 the tip of the tail lies on the
  // sand beside a strand, and only just makes one.
  expect play_and_check_placard(each(1363, 2401, 3031, 6183))
}

test "the placard doesn't take a heap, a loose end or a brief snag for a tangle" {
  set_time_limit(5m)

  // 5085 piles up 33 crossings, 2479 only just misses a tangle, and 766 has one for 0.4 s.
  expect not play_and_check_placard(each(2, 3, 766, 2479, 5085))
}
