// How a soft body moves in water. Each tick lets the beads coast, nudges them until the body hangs
// together, and then asks the rules whether they may go there.
import ./body { Body, bead_count, clearance, is_a_move, longest_link, longest_stride }
import ./hagfish { Hagfish }
import ./point { grains_per_unit }
import ./tank { Tank }
import ./vector { Vector }

// In seconds. Many short ticks keep the body firm, and keep its strides within the rules.
pub const tick = 1.0 / F64(ticks_per_second)
pub const ticks_per_second = 360

pub const link_length = 13.0
pub const body_radius = 13.5

// This is a little under the rules' limit, to leave room for rounding.
const longest_step = 0.95 * F64(longest_stride) / F64(grains_per_unit)

pub const gravity = 620.0
const friction = 0.9

// These are the shares of an error that are put right in a tick.
const stiffness = 0.03
const flattening = 0.0002

// Water slows a long body more when it moves sideways than when it slides along its length.
const sideways_drag = 5.0
const lengthways_drag = 2.0

// Strands that are pulled tight round each other can lock, and then stay so when the pull has gone.
// Those of a body that's slithering don't.
pub type Gait = ordinary | slithering

pub type Physics { pub readonly places: List<Vector>, pub readonly velocities: List<Vector> }

// Whether these are the places of the body's own beads, in the tank's units.
pub spec fn are_places_of(places: [Vector], body: Body) -> Bool {
  places.size == bead_count
    and every bead in 0..bead_count { identical(places[bead], Vector.of(body.beads[bead])) }
}

pub spec fn are_two_moves(before: Body, after: Body) -> Bool {
  any between: Body { is_a_move(before, between) and is_a_move(between, after) }
}

pub fn Physics.new(body: Body) -> Physics {
  claim are_places_of(result.places, body)

  Physics { places: body.beads.map(Vector.of), velocities: List.filled(bead_count, Vector {}) }
}

// `exert` is given the places that the beads are coasting to, for hands and muscles to change.
pub fn Physics.advance(
  edit self,
  edit fish: Hagfish,
  tank: Tank,
  gait: Gait,
  exert: fn(edit [Vector]),
) {
  proved require @places.size == bead_count
  claim are_places_of(@places, fish.body)
  claim are_two_moves(old fish.body, fish.body)
  claim fish.knot == old fish.knot and fish.grips == old fish.grips and fish.coat == old fish.coat

  var next = @coast()
  exert(edit next)
  straighten(edit next)
  for _ in 0..3 { keep_links(edit next) }
  match gait {
    :ordinary => @move_ordinarily(edit fish, tank, edit next)
    :slithering => @slither(edit fish, tank, edit next)
  }

  @catch_up_with(fish.body)
}

// A bead that's refused tries again with this share of its step, and also goes this share of the
// way to the middle of its neighbors.
const retried_share = 0.15
const easing_share = 0.08

fn Physics.move_ordinarily(self, edit fish: Hagfish, tank: Tank, edit next: [Vector]) {
  keep_apart(edit next, (edit places, a, b) => space(edit places, a, b, least_gap(a, b)))
  @keep_in_water(edit next, tank)
  steps = @steps_to(next, longest_step)
  @take_steps(edit fish, steps, bead => {
    between = @places[max(bead - 1, 0)].toward(@places[min(bead + 1, bead_count - 1)], 0.5)
    @places[bead].toward(between, easing_share) + steps[bead] * retried_share
  })
}

// A tight heap would spring open all at once, so a body that's slithering is kept to a swim's pace.
const longest_slither = 400.0 * tick

fn Physics.slither(self, edit fish: Hagfish, tank: Tank, edit next: [Vector]) {
  keep_apart(edit next, (edit places, a, b) => part_smoothly(edit places, a, b))
  @keep_in_water(edit next, tank)
  steps = @steps_to(next, longest_slither)
  @take_steps(edit fish, steps, bead => @places[bead] + relief(@places, bead))
}

// Beads that are up to this many links apart are on one bend, and not on two strands. They lie
// along the body from each other, so only a push along it can part them.
const links_in_a_bend = 3

// Pushes each bead only across its own strand, so that neither catches between the other's beads.
fn part_smoothly(edit places: [Vector], a: Int, b: Int) {
  if b - a <= links_in_a_bend {
    space(edit places, a, b, least_gap(a, b))
    return
  }

  between = places[b] - places[a]
  push = between.with_length(0.5 * (least_gap(a, b) - between.length()))
  (along_a, along_b) = (heading(places, a), heading(places, b))
  places[a] -= push - along_a * push.dot(along_a)
  places[b] += push - along_b * push.dot(along_b)
}

// These are in the tank's units. A strain counts for more the less leeway the rules have left it,
// and the padding keeps that finite at the limit itself. The step is tiny, so that it's unlikely to
// break another limit.
const relief_strength = 0.03
const leeway_padding = 0.5
const longest_relief = 0.3

// In a tight heap, the rules can refuse the ordinary second try to every bead at once. This step is
// away from whichever of their limits the bead is nearest to, so it's the likeliest to be allowed.
fn relief(places: [Vector], bead: Int) -> Vector {
  var step = Vector {}
  for other, place in places {
    if other == bead { continue }
    offset = place - places[bead]
    is_link = (other - bead).abs() == 1
    strain = offset.length() - if is_link { link_length } else { least_gap(bead, other) }
    if not is_link and strain >= 0.0 { continue }
    limit = F64(if is_link { longest_link } else { clearance }) / F64(grains_per_unit)
    leeway = (offset.length() - limit).abs()
    step += offset.with_length(relief_strength * strain / (leeway + leeway_padding))
  }

  step.limited_to(longest_relief)
}

// The direction of the head, at this bead.
pub fn heading(places: [Vector], bead: Int) -> Vector {
  (places[min(bead + 1, places.size - 1)] - places[max(bead - 1, 0)]).with_length(1.0)
}

fn Physics.coast(self) -> List<Vector> {
  List.filled_by(bead_count, bead => {
    velocity = @velocities[bead]
    forward = heading(@places, bead)
    lengthways = forward * velocity.dot(forward)
    drag = lengthways * lengthways_drag + (velocity - lengthways) * sideways_drag
    var place = @places[bead] + (velocity + (Vector { y: gravity } - drag) * tick) * tick
    place.z *= 1.0 - flattening
    place
  })
}

fn straighten(edit places: [Vector]) {
  for bead in 1..bead_count - 1 {
    bend = (places[bead - 1] + places[bead + 1] - places[bead] * 2.0) * stiffness
    places[bead] += bend
    places[bead - 1] -= bend * 0.5
    places[bead + 1] -= bend * 0.5
  }
}

// Odd and even links take turns, so that neither end of the body is favored.
fn keep_links(edit places: [Vector]) {
  for first in 0..2 {
    for bead in first..bead_count - 1 by 2 { space(edit places, bead, bead + 1, link_length) }
  }
}

// Beads that share a neighbor may come closer, which is what lets the body bend.
fn least_gap(a: Int, b: Int) -> F64 {
  if (b - a).abs() == 2 { 1.85 * link_length } else { 2.0 * body_radius }
}

// `part` is called for each two beads that are too close, with the one nearer the tail first.
fn keep_apart(edit places: [Vector], part: fn(edit [Vector], Int, Int)) {
  for a in 0..bead_count {
    var b = a + 2
    while b < bead_count {
      room = (places[b] - places[a]).length() - least_gap(a, b)
      if room < 0.0 { part(edit places, a, b) }

      // If this bead is far away, so are the next few.
      b += (room / (1.5 * link_length)).to_int_clamped(1, bead_count)
    }
  }
}

fn space(edit places: [Vector], a: Int, b: Int, distance: F64) {
  between = places[b] - places[a]
  shift = (between - between.with_length(distance)) * 0.5
  places[a] += shift
  places[b] -= shift
}

fn Physics.keep_in_water(self, edit next: [Vector], tank: Tank) {
  for bead in 0..bead_count {
    push = tank.nearest_water(next[bead], body_radius) - next[bead]
    pressure = push.length()
    if pressure == 0.0 { continue }
    travel = next[bead] - @places[bead]
    slide = travel - push * (travel.dot(push) / (pressure * pressure))
    next[bead] += push - slide.limited_to(friction * pressure)
  }
}

fn Physics.steps_to(self, next: [Vector], longest: F64) -> List<Vector> {
  List.filled_by(bead_count, bead => (next[bead] - @places[bead]).limited_to(longest))
}

// A bead that was refused would only ask for the same step at the next tick, and stay stuck. So it
// has a second try, at a nearer place that eases the strain on it.
fn Physics.take_steps(self, edit fish: Hagfish, steps: [Vector], second_try: fn(Int) -> Vector) {
  var wanted = copy fish.body.beads
  for bead, place in @places { wanted[bead] = (place + steps[bead]).nearest_point() }
  fish.move(wanted)
  if fish.body.beads == wanted { return }
  for bead in 0..bead_count {
    if fish.body.beads[bead] != wanted[bead] { wanted[bead] = second_try(bead).nearest_point() }
  }

  fish.move(wanted)
}

// Each bead's velocity is how far the rules really let it go.
fn Physics.catch_up_with(edit self, body: Body) {
  for bead in 0..bead_count {
    place = Vector.of(body.beads[bead])
    @velocities[bead] = (place - @places[bead]) / tick
    @places[bead] = place
  }
}
