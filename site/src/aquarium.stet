// Everything in the tank, and how it moves on in time. This knows nothing about the page.
import ./body { Bead, Body, bead_count }
import ./hagfish { Hagfish, Hand, Way, hand_count }
import ./hands { Glove }
import ./instinct { Activity, Instinct }
import ./knots { Kind }
import ./lookout { Lookout }
import ./physics { Physics, are_places_of, body_radius, link_length, tick }
import ./point { Point }
import ./slime { Slime }
import ./tangle
import ./tank { Tank }
import ./vector { Vector, along }

// A press this near to the middle of the body takes hold of it.
const grab_reach = 48.0

// A hand holds the body this far toward the visitor, so that it can be laid across itself.
const held_depth = 26.0

pub type Aquarium {
  pub readonly tank: Tank,
  pub readonly fish: Hagfish,
  pub readonly physics: Physics,
  instinct: Instinct = Instinct(),
  pub readonly slime: Slime = Slime(),
  pub readonly lookout: Lookout = Lookout(),
  pub readonly escapes: Int = 0,
  // The only knot that the hagfish may start, or none if it may start either.
  pub readonly chosen_kind: Kind? = none,
  pub readonly gloves: [Glove; hand_count] = [Glove {}; hand_count],
  pub readonly seconds: F64 = 0.0,
  // The same time, as a count that names each moment exactly.
  pub readonly ticks: Int = 0,
  // How often the visitor has taken hold, slid a hand along, let go or chosen a knot.
  pub readonly visitor_changes: Int = 0,
  // Time that has passed, but is too short for a tick.
  spare_seconds: F64 = 0.0,
}
  // The places that the page draws are those of the body that the rules are about.
  claim are_places_of(@physics.places, @fish.body)
  // Only a tick moves the body, and only a fresh start replaces it.
  claim every method except [advance, advance_while, advance_one_tick, refit] {
    @fish.body == old @fish.body
  }
  // Nothing that the visitor does with a hand wipes off any slime.
  claim every method except [advance, advance_while, advance_one_tick, follow_instinct, refit] {
    @fish.coat == old @fish.coat
  }
  // A knot is moved or ended only by the hagfish itself.
  claim every method except [advance, advance_while, advance_one_tick, follow_instinct] {
    @fish.knot?.kind == old @fish.knot?.kind and @fish.knot?.start == old @fish.knot?.start
  }
  // Only its own efforts change the score.
  claim every method except [advance, advance_while, advance_one_tick, follow_instinct] {
    @escapes == old @escapes
  }
  // Neither time, a hand nor a resize changes which knot is chosen.
  claim every method except [choose_knot] { @chosen_kind == old @chosen_kind }
  // While one kind is chosen, a knot of the other can only be one that was already there.
  claim every method {
    if @chosen_kind is some(kind) and @fish.knot is some(knot) and knot.kind != kind {
      old @fish.knot?.kind == knot.kind
    }
  }
  // Whatever the visitor does is counted, unless it only aims a hand. A record relies on that.
  claim every pub method except [advance, advance_while, refit] {
    @visitor_changes > old @visitor_changes or differ_only_in_aims(old self, self)
  }

pub spec fn differ_only_in_aims(before: Aquarium, after: Aquarium) -> Bool {
  identical(after, Aquarium { ..before, gloves: after.gloves }) and every hand in 0..hand_count {
    identical(after.gloves[hand], Glove {
      ..before.gloves[hand],
      target: after.gloves[hand].target,
    })
  }
}

pub fn Aquarium.new(tank: Tank) -> Aquarium {
  body = wavy_body(tank)
  Aquarium { tank, fish: Hagfish(body), physics: Physics(body) }
}

// A moment from the past, ready to go on with this score and choice of knot. It drops the rest of
// the frame that it was stopped in.
pub fn Aquarium.revived(self, escapes: Int, chosen_kind: Kind?) -> Aquarium {
  Aquarium { ..self, escapes, chosen_kind, spare_seconds: 0.0 }
}

// The hagfish starts above the rocks, in waves that are deep enough for it to fit the tank.
fn wavy_body(tank: Tank) -> Body {
  swing = if tank.width < 1000.0 { 1.3 } else { 0.75 }
  var places: List<Vector> = [Vector {}]
  for bead in 1..bead_count {
    angle = swing * (F64(bead) * 0.18 + 1.6).sin()
    places.push(places[bead - 1] + Vector.at_angle(angle) * link_length)
  }

  // A very tall tank goes higher than a Point can.
  height = (tank.depth * 0.5).clamp(340.0, 0.5 * F64(point.farthest / point.grains_per_unit))
  shift = Vector { x: -places[bead_count - 1].x / 2.0, y: -height }
  var beads = [Point { x: 0, y: 0, z: 0 }; bead_count]
  for bead, place in places { beads[bead] = (place + shift).nearest_point() }
  Body.of(beads) else panic("the first pose breaks the body's rules")
}

// Changes the tank, unless the hagfish is held or has a knot of its own. It starts afresh if it
// hasn't moved yet, or if the new glass or rocks would crush it.
pub fn Aquarium.refit(edit self, tank: Tank) {
  claim if old @fish.is_held() or old @fish.knot is not none {
    identical(self, old self)
  } else {
    @tank == tank or identical(@tank, tank)
  }

  if @is_held_or_knotted() or tank == @tank { return }
  is_crushed =
    @physics.places.any(place => (tank.nearest_water(place, body_radius) - place).length() > 30.0)
  if @seconds == 0.0 or is_crushed {
    self = Aquarium { ..Aquarium(tank), escapes: @escapes, chosen_kind: @chosen_kind }
  } else {
    @tank = tank
  }
}

pub fn Aquarium.advance(edit self, seconds: F64) {
  claim never uses Hagfish.new

  @advance_while(seconds, _ => true)
}

// `goes_on` is shown the aquarium before each tick, and can stop it just as it is then.
pub fn Aquarium.advance_while(edit self, seconds: F64, goes_on: fn(Aquarium) -> Bool) {
  claim never uses Hagfish.new

  // While one kind is chosen, the hagfish never so much as tries the other.
  claim before Hagfish.start_knot(kind: tried) {
    old @chosen_kind is none or old @chosen_kind == tried
  }

  @spare_seconds += seconds
  while @spare_seconds >= tick {
    if not goes_on(self) { return }
    @spare_seconds -= tick
    @seconds += tick
    @ticks += 1
    @advance_one_tick()
  }

  @slime.advance(edit @fish, @physics.places, @tank, @seconds, seconds)
}

fn Aquarium.advance_one_tick(edit self) {
  claim physics.are_two_moves(old @fish.body, @fish.body)
  claim if @fish.knot is not none { not @lookout.sees_tangle }

  @follow_instinct()
  @instinct.steer(@physics.places[bead_count - 1], @tank)
  (grips, knot, activity) = (copy @fish.grips, copy @fish.knot, @activity())
  for hand in 0..hand_count {
    spot = grips[hand].map(bead => @instinct.spot_held(@fish, bead))
    @gloves[hand].follow(spot, @physics.places)
  }

  @physics.advance(edit @fish, @tank, activity.gait(), (edit next) => {
    @instinct.flex(edit next, knot, activity, @tank, @seconds)
    for hand in 0..hand_count {
      if grips[hand] is not none { @gloves[hand].pull(edit next) }
    }
  })

  @lookout = if @fish.knot is none {
    @lookout.after_tick(() => tangle.is_tied(@physics.places))
  } else {
    Lookout()
  }
}

pub fn Aquarium.activity(self) -> Activity { @instinct.activity(@fish, @lookout.sees_tangle) }

// The middle of the part of the knot that's on the body. It glides as the knot does, and not a bead
// at a time.
pub fn Aquarium.knot_center(self) -> Vector? {
  knot = try @fish.knot
  var center = Vector {}
  for step in 0..knot.kind.size {
    position = (@instinct.phase + F64(step)).clamp(0.0, F64(bead_count - 1))
    center += along(@physics.places, position).flat() / F64(knot.kind.size)
  }

  center
}

// Only a knot of its own counts, and not a tangle.
pub fn Aquarium.is_held_or_knotted(self) -> Bool { @fish.is_held() or @fish.knot is not none }

fn Aquarium.is_carried(self) -> Bool {
  @fish.grips.any(grip => grip is some(bead) and @physics.velocities[bead].flat().length() > 120.0)
}

// Lets the hagfish's instinct act for a tick, even at rest, and counts any escape.
fn Aquarium.follow_instinct(edit self) {
  // As it backs through the rear hand, it's pulled through the front one just when it's taut.
  claim every hand in 0..hand_count {
    if (old @fish.grips)[hand] is some(rear)
        and (old @fish.grips)[1 - hand] is some(front)
        and rear < front {
      if @fish.grips[hand] == rear + 1 {
        @fish.grips[1 - hand]
          == if @is_taut(front - rear - 1) { Bead.of(front + 1) } else { some(front) }
      } else if old @fish.knot is none {
        @fish.grips[hand] == rear and @fish.grips[1 - hand] == front
      }
    }
  }

  claim @escapes == old @escapes + if old @fish.is_held() and not @fish.is_held() { 1 } else { 0 }

  (was_held, free_before) = (@fish.is_held(), @fish.free_tail())
  front_hand: Hand = if (@fish.grips[0] else 0) > (@fish.grips[1] else 0) { 0 } else { 1 }
  @instinct.act(edit @fish, @is_carried(), @chosen_kind, @lookout.sees_tangle)
  if @fish.free_tail() > free_before { @take_up_slack(front_hand) }
  if was_held and not @fish.is_held() { @escapes += 1 }
}

// What's pulled back through one hand has to come from somewhere. Once the body between the hands
// is taut, it's pulled through the other hand too.
fn Aquarium.take_up_slack(edit self, front_hand: Hand) {
  [some(first), some(second)] = @fish.grips else return
  if @is_taut((first - second).abs()) { @fish.slip_grip_headward(front_hand) }
}

// Whether this many links, unstretched, are too few to reach between where the hands are pulling.
fn Aquarium.is_taut(self, links: Int) -> Bool {
  F64(links) * link_length < (@gloves[0].target - @gloves[1].target).length()
}

// The bead that a press here would take. Where strands cross, that's the one on top.
pub fn Aquarium.bead_at(self, place: Vector) -> Bead? {
  var best: Bead? = none, best_score = F64.infinity()
  for bead in 0..bead_count {
    center = @physics.places[bead]
    distance = (center - place).flat().length()
    score = if distance < body_radius { distance - center.z - 100.0 } else { distance }
    if distance < grab_reach and score < best_score { (best, best_score) = (some(bead), score) }
  }

  best
}

// The hand that's holding on here, by its pinch or by the rest of its glove, unless the body is in
// front of that. Where the gloves overlap, it's the nearer one.
pub fn Aquarium.hand_at(self, place: Vector) -> Hand? {
  is_on_body = @physics.places.any(center => (center - place).flat().length() < body_radius)
  var best: Hand? = none, best_distance = F64.infinity()
  for hand, glove in @gloves {
    if @fish.grips[hand] is none { continue }
    is_here = glove.pinches(place) or (glove.covers(hand, place) and not is_on_body)
    distance = glove.distance_to(hand, place)
    if is_here and distance < best_distance { (best, best_distance) = (some(hand), distance) }
  }

  best
}

pub fn Aquarium.grab(edit self, hand: Hand, bead: Bead) {
  @visitor_changes += 1
  @fish.grab(hand, bead)
  held = @fish.grips[hand] else panic("a grab always takes hold")
  place = @physics.places[held]
  @gloves[hand] = Glove { place, position: F64(held) }
  @aim(hand, place)
  @slime.spurt_from(held)
}

// To the rules this is a grab of the next bead, so it can't get into the knot either.
pub fn Aquarium.slide_grip(edit self, hand: Hand, way: Way) {
  bead = @fish.grips[hand] else return
  next = Bead.of(bead + way.step) else return
  @visitor_changes += 1
  @fish.grab(hand, next)
  held = @fish.grips[hand] else panic("a grab always takes hold")
  if held == bead { return }

  // The glove goes there at once, so that it can be placed during a pause.
  @gloves[hand].place = @physics.places[held]
  @gloves[hand].position = F64(held)
}

pub fn Aquarium.aim(edit self, hand: Hand, target: Vector) {
  @gloves[hand].target = @tank.nearest_water(Vector { ..target, z: held_depth }, body_radius)
}

// Where each hand is pulling to.
pub type Aims = [Vector; hand_count]

pub fn Aquarium.aims(self) -> Aims { [@gloves[0].target, @gloves[1].target] }

pub fn Aquarium.repeat_aims(edit self, aims: Aims) {
  for hand in 0..hand_count { @gloves[hand].target = aims[hand] }
}

// Lifts what a hand holds clear of the rocks, where a knot is easy to see.
pub fn Aquarium.hold_up(edit self, hand: Hand) {
  place = @gloves[hand].place
  @aim(hand, Vector { x: place.x, y: min(place.y, -max(0.62 * @tank.depth, 390.0)) })
}

pub fn Aquarium.release(edit self, hand: Hand) {
  @visitor_changes += 1
  @fish.release(hand)
}

pub fn Aquarium.choose_knot(edit self, kind: Kind?) {
  @visitor_changes += 1
  @chosen_kind = kind
}
