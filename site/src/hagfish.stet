// What the hagfish, its knot and the hands that hold it may do. The physics and the animal's own
// instincts only propose changes, and this file accepts or refuses them.
import ./body { Bead, Body, are_in_order, bead_count, is_a_move, longest_stride }
import ./crossings
import ./knots { Kind, Knot }
import ./point { Point, are_within }

pub const hand_count = 2
pub type Hand = Int where 0 <= it < hand_count

// The bead that each hand holds, if it holds one.
pub type Grips = [Bead?; hand_count]

// How thickly a bead is coated in slime.
pub const full_coat = 100
pub type Coat = Int where 0 <= it <= full_coat

pub table Way | step: Int {
  headward    | 1
  tailward    | -1
}

pub type Hagfish {
  pub readonly body: Body,
  pub readonly knot: Knot? = none,
  pub readonly grips: Grips = [none; hand_count],
  pub readonly coat: [Coat; bead_count] = [0; bead_count],
}
  // The body changes only by a move, and passing.stet proves that no move takes it through itself.
  claim every pub method { is_a_move(old @body, @body) }
  // From when it's tied until it starts to slip off an end, a knot keeps its list of crossings.
  claim if @knot is some(knot) and knot.is_whole() {
    crossings.passes(@body.beads, knot.start, knot.end()) == knot.kind.passes()
  }
  // A knot appears only at the tip of a free tail, goes a bead at a time, and leaves only by an
  // end.
  claim every method { can_follow(old @knot, @knot, @grips) }
  // A knot never rolls over a hand. It can only push the hand along.
  claim every hand in 0..hand_count {
    if @knot is some(knot) and @grips[hand] is some(bead) { not knot.covers(bead) }
  }
  // Until it's given up, a half-tied knot has all the room that it needs.
  claim every hand in 0..hand_count {
    if @knot is some(knot) and knot.start < 0 and @grips[hand] is some(bead) {
      bead >= knot.kind.size or knot.is_given_up
    }
  }
  // The skin inside a knot has been wiped clean.
  claim every bead in 0..bead_count {
    if @knot is some(knot) and knot.covers(bead) { @coat[bead] == 0 }
  }
  // Only the knot wipes slime off, and only shedding puts any on.
  claim every method except [shed] {
    every bead in 0..bead_count {
      @coat[bead] == if @knot is some(knot) and knot.covers(bead) { 0 } else { old @coat[bead] }
    }
  }

spec fn can_follow(before: Knot?, after: Knot?, grips: Grips) -> Bool {
  match (before, after) {
    (none, none) => true
    (none, some(knot)) => knot.end() == 1
      and every grip in grips { (grip else bead_count) >= knot.kind.size }
    (some(was), some(now)) => now.kind == was.kind and (now.start - was.start).abs() <= 1
    (some(knot), none) => knot.end() == 1 or knot.start == bead_count - 1
  }
}

pub fn Hagfish.new(take body: Body) -> Hagfish { Hagfish { body } }

fn holds_its_shape(body: Body, knot: Knot) -> Bool {
  not knot.is_whole() or crossings.passes(body.beads, knot.start, knot.end()) == knot.kind.passes()
}

pub fn Hagfish.is_held(self) -> Bool { @grips.any(grip => grip is not none) }

pub fn Hagfish.has_whole_knot(self) -> Bool {
  claim result == (@knot is some(knot) and knot.start >= 0 and knot.end() <= bead_count)

  @knot is some(knot) and knot.is_whole()
}

pub fn Hagfish.is_slimy(self) -> Bool { @coat.any(coat => coat > 0) }

// The pores that a knot is squeezing stay shut.
pub fn Hagfish.shed(edit self, bead: Bead, amount: Coat) {
  claim @body == old @body and @knot == old @knot and @grips == old @grips
  claim every other in 0..bead_count { other == bead or @coat[other] == old @coat[other] }
  claim if not (@knot is some(knot) and knot.covers(bead)) {
    @coat[bead] == min(old @coat[bead] + amount, full_coat)
  }

  if @knot is some(knot) and knot.covers(bead) { return }
  @coat[bead] = min(@coat[bead] + amount, full_coat)
}

// The number of beads between the tip of the tail and the first hand.
pub fn Hagfish.free_tail(self) -> Int {
  claim every hand in 0..hand_count {
    if @grips[hand] is some(bead) { result <= bead }
  }

  claim result == bead_count or any hand in 0..hand_count { @grips[hand] == result }

  min(@grips[0] else bead_count, @grips[1] else bead_count)
}

// Fingers can't hold the knot itself, so they skid to its nearer side. If they take the room that a
// half-tied knot needs, it's given up.
pub fn Hagfish.grab(edit self, hand: Hand, bead: Bead) {
  claim @grips[hand] is not none
  claim if @knot is some(knot) and knot.covers(bead) {
    @grips[hand] is some(held) and is_nearest_outside(knot, bead, held)
  } else {
    @grips[hand] == bead
  }

  claim @grips[1 - hand] == (old @grips)[1 - hand]
  claim @body == old @body
  claim if old @knot is some(knot) and knot.start < 0 and bead < knot.kind.size {
    @knot == Knot { ..knot, is_given_up: true }
  } else {
    @knot == old @knot
  }

  @grips[hand] = if @knot is some(knot) and knot.covers(bead) { beside(knot, bead) } else { bead }
  if @knot is some(knot) and knot.is_half_tied() and bead < knot.kind.size {
    @knot = Knot { ..knot, is_given_up: true }
  }
}

spec fn is_nearest_outside(knot: Knot, bead: Bead, held: Bead) -> Bool {
  every other in 0..bead_count {
    knot.covers(other) or (other - bead).abs() >= (held - bead).abs()
  }
}

fn beside(knot: Knot, bead: Bead) -> Bead {
  is_nearer_tail = bead - knot.start < knot.end() - bead
  if knot.end() >= bead_count or (knot.start > 0 and is_nearer_tail) {
    knot.start - 1
  } else {
    knot.end()
  }
}

pub fn Hagfish.release(edit self, hand: Hand) {
  claim @grips[hand] is none and @body == old @body and @knot == old @knot
  claim @grips[1 - hand] == (old @grips)[1 - hand]

  @grips[hand] = none
}

// The body backs through a hand, so that the grip is a bead nearer the head. The hand is left empty
// if it held the head.
pub fn Hagfish.slip_grip_headward(edit self, hand: Hand) {
  claim @body == old @body and @knot == old @knot
  claim @grips[hand] == slipped((old @grips)[hand], @knot)
  claim @grips[1 - hand] == (old @grips)[1 - hand]

  bead = @grips[hand] else return
  if @knot is some(knot) and knot.covers(bead + 1) { return }
  @grips[hand] = Bead.of(bead + 1)
}

// A knot that's right in front of a hand is too thick to slip through it.
spec fn slipped(grip: Bead?, knot: Knot?) -> Bead? {
  bead = try grip
  if bead == bead_count - 1 { return none }
  if knot?.start == bead + 1 { bead } else { bead + 1 }
}

// The body goes forward through a hand that's behind the knot, so that the grip is a bead nearer
// the tail. The hand is left empty if it held the tip. This does nothing to any other hand.
pub fn Hagfish.slip_grip_tailward(edit self, hand: Hand) {
  claim @body == old @body and @knot == old @knot
  claim @grips[1 - hand] == (old @grips)[1 - hand]
  claim if (old @grips)[hand] is some(bead) and @knot is some(knot) and bead < knot.start {
    @grips[hand] == Bead.of(bead - 1)
  } else {
    @grips[hand] == (old @grips)[hand]
  }

  if @grips[hand] is some(bead) and @knot is some(knot) and bead < knot.start {
    @grips[hand] = Bead.of(bead - 1)
  }
}

// Starts a knot at the tip of the tail, if there's room for it, and returns whether there was.
pub fn Hagfish.start_knot(edit self, kind: Kind) -> Bool {
  spec has_room = every hand in 0..hand_count {
    if (old @grips)[hand] is some(bead) { bead >= kind.size }
  }

  claim result == (old @knot is none and has_room)
  claim @knot == if result { some(Knot { kind, start: 1 - kind.size }) } else { old @knot }
  claim @body == old @body and @grips == old @grips

  if @knot is not none or @free_tail() < kind.size { return false }
  @knot = Knot { kind, start: 1 - kind.size }
  @coat[0] = 0
  true
}

// Slides the knot along by a bead, and pushes any hand that it meets ahead of it. It returns false
// if the body there isn't yet in the knot's shape, if a knot that isn't whole would have to push a
// hand, or if one that's been given up would go anywhere but off the tail.
pub fn Hagfish.slide_knot(edit self, way: Way) -> Bool {
  claim @body == old @body
  claim if not result { identical(self, old self) }
  claim if result and old @knot is some(before) {
    match @knot {
      some(after) => after.kind == before.kind and after.start == before.start + way.step
      none => if way == :headward { before.start == bead_count - 1 } else { before.end() == 1 }
    }
  }

  // The hand that the knot reaches goes one bead the same way, and any other stays where it is.
  claim every hand in 0..hand_count {
    if (old @grips)[hand] is some(bead) and @knot is some(now) and now.covers(bead) {
      if @grips[hand] is some(held) { held == bead + way.step }
    } else {
      @grips[hand] == (old @grips)[hand]
    }
  }

  // No hand loses hold while there's any body left to hold.
  claim every hand in 0..hand_count {
    if (old @grips)[hand] is some(bead) and @grips[hand] is none {
      bead == if way == :headward { bead_count - 1 } else { 0 }
    }
  }

  // Nothing but its shape can stop a whole knot, so a hand is no obstacle.
  claim if old @knot is some(before) and before.is_whole() {
    result == holds_its_shape(@body, Knot { ..before, start: before.start + way.step })
  }

  // Only a knot that's wholly tied ever pushes a hand.
  claim @grips == old @grips or (old @has_whole_knot() and @has_whole_knot())

  // A knot that's given up stays so, and can always go toward the tail, but never the other way.
  claim if old @knot is some(before) {
    (if before.is_given_up { result == (way == :tailward) })
      and (if @knot is some(after) { after.is_given_up == before.is_given_up })
  }

  claim if old @knot is none { not result }

  knot = @knot else return false
  if knot.is_given_up and way == :headward { return false }
  start = knot.start + way.step
  if start == bead_count or start == -knot.kind.size {
    @knot = none
    return true
  }

  moved = Knot { ..knot, start }
  if not holds_its_shape(@body, moved) { return false }
  grips: Grips = [pushed(@grips[0], moved, way), pushed(@grips[1], moved, way)]
  if grips != @grips and not knot.is_whole() { return false }
  @grips = grips
  @knot = moved
  if Bead.of(if way == :headward { moved.end() - 1 } else { moved.start }) is some(wiped) {
    @coat[wiped] = 0
  }

  true
}

fn pushed(grip: Bead?, knot: Knot, way: Way) -> Bead? {
  bead = try grip
  if not knot.covers(bead) { return bead }
  Bead.of(if way == :headward { knot.end() } else { knot.start - 1 })
}

// Moves each bead to where it's wanted, unless that would break a rule.
pub fn Hagfish.move(edit self, wanted: [Point; bead_count]) {
  claim @knot == old @knot and @grips == old @grips and @coat == old @coat
  claim every bead in 0..bead_count {
    is_one_stride(old @body.beads[bead], @body.beads[bead], wanted[bead])
  }

  // With no whole knot to keep in shape, a bead is refused only by the body's own rules.
  claim if not @has_whole_knot() {
    every bead in 0..bead_count {
      @body.beads[bead] == wanted[bead] or is_blocked(old @body, @body, bead, wanted[bead])
    }
  }

  // Reading the crossings is slow, so first try reading them just once, after every bead has moved.
  var moved = copy @body
  for bead in 0..bead_count {
    invariant has_moved_up_to(bead, @body, moved, wanted)
    invariant every done in 0..bead {
      moved.beads[done] == wanted[done] or is_blocked(@body, moved, done, wanted[done])
    }

    moved.stride(bead, wanted[bead])
  }

  if @adopt(moved) { return }

  for bead in 0..bead_count {
    invariant has_moved_up_to(bead, old @body, @body, wanted)

    var nudged = copy @body
    if nudged.stride(bead, wanted[bead]) { _ = @adopt(nudged) }
  }
}

spec fn is_one_stride(before: Point, after: Point, wanted: Point) -> Bool {
  after == before or (after == wanted and are_within(before, after, longest_stride))
}

spec fn has_moved_up_to(next: Int, before: Body, after: Body, wanted: [Point; bead_count]) -> Bool {
  every a in 0..bead_count {
    if a < next {
      is_one_stride(before.beads[a], after.beads[a], wanted[a])
        and every b in a + 1..bead_count { are_in_order(a, after.beads[a], b, before.beads[b]) }
    } else {
      after.beads[a] == before.beads[a]
    }
  }
}

spec fn is_blocked(before: Body, after: Body, bead: Bead, place: Point) -> Bool {
  not are_within(before.beads[bead], place, longest_stride) or any other in 0..bead_count {
    not are_in_order(
      bead,
      place,
      other,
      if other < bead { after.beads[other] } else { before.beads[other] },
    )
  }
}

fn Hagfish.adopt(edit self, body: Body) -> Bool {
  if @knot is some(knot) and not holds_its_shape(body, knot) { return false }
  @body = body
  true
}
