// How a soft body moves in water. Each tick lets the beads coast, nudges them until the body hangs
// together, and then asks the rules whether they may go there.
import ./body { Body, bead_count, clearance, is_a_move, longest_link, longest_stride }
import ./hagfish { Hagfish }
import ./point { grains_per_unit }
import ./tank { Tank }
import ./vector { Vector }

// In seconds. Many short ticks keep the body firm, and keep its strides within the rules.
pub const tick = 1.0 / F64(ticks_per_second)
pub const ticks_per_second = 360

pub const link_length = 13.0
pub const body_radius = 13.5

// This is a little under the rules' limit, to leave room for rounding.
const longest_step = 0.95 * F64(longest_stride) / F64(grains_per_unit)

// A tight heap would spring open all at once, so a body that's slithering is kept to a swim's pace.
const longest_slither = 400.0 * tick

pub const gravity = 620.0
const friction = 0.9

// These are the shares of an error that are put right in a tick.
const stiffness = 0.03
const flattening = 0.0002

// Water slows a long body more when it moves sideways than when it slides along its length.
const sideways_drag = 5.0
const lengthways_drag = 2.0

pub type Physics { pub readonly places: List<Vector>, pub readonly velocities: List<Vector> }

// Whether these are the places of the body's own beads, in the tank's units.
pub spec fn are_places_of(places: [Vector], body: Body) -> Bool {
  places.size == bead_count
    and every bead in 0..bead_count { identical(places[bead], Vector.of(body.beads[bead])) }
}

pub spec fn are_two_moves(before: Body, after: Body) -> Bool {
  any between: Body { is_a_move(before, between) and is_a_move(between, after) }
}

pub fn Physics.new(body: Body) -> Physics {
  claim are_places_of(result.places, body)

  Physics { places: body.beads.map(Vector.of), velocities: List.filled(bead_count, Vector {}) }
}

// `exert` is given the places that the beads are coasting to, for hands and muscles to change.
//
// Strands that are pulled tight round each other can lock, and then stay so when the pull has gone.
// Those of a body that's slithering don't.
pub fn Physics.advance(
  edit self,
  edit fish: Hagfish,
  tank: Tank,
  is_slithering: Bool,
  exert: fn(edit [Vector]),
) {
  proved require @places.size == bead_count
  claim are_places_of(@places, fish.body)
  claim are_two_moves(old fish.body, fish.body)
  claim fish.knot == old fish.knot and fish.grips == old fish.grips and fish.coat == old fish.coat

  var next = @coast()
  exert(edit next)
  straighten(edit next)
  for _ in 0..3 { keep_links(edit next) }
  keep_apart(edit next, is_slithering)
  @keep_in_water(edit next, tank)
  @commit(edit fish, next, is_slithering)
}

// The direction of the head, at this bead.
pub fn heading(places: [Vector], bead: Int) -> Vector {
  (places[min(bead + 1, places.size - 1)] - places[max(bead - 1, 0)]).with_length(1.0)
}

fn Physics.coast(self) -> List<Vector> {
  List.filled_by(bead_count, bead => {
    velocity = @velocities[bead]
    forward = heading(@places, bead)
    lengthways = forward * velocity.dot(forward)
    drag = lengthways * lengthways_drag + (velocity - lengthways) * sideways_drag
    var place = @places[bead] + (velocity + (Vector { y: gravity } - drag) * tick) * tick
    place.z *= 1.0 - flattening
    place
  })
}

fn straighten(edit places: [Vector]) {
  for bead in 1..bead_count - 1 {
    bend = (places[bead - 1] + places[bead + 1] - places[bead] * 2.0) * stiffness
    places[bead] += bend
    places[bead - 1] -= bend * 0.5
    places[bead + 1] -= bend * 0.5
  }
}

// Odd and even links take turns, so that neither end of the body is favored.
fn keep_links(edit places: [Vector]) {
  for first in 0..2 {
    for bead in first..bead_count - 1 by 2 { space(edit places, bead, bead + 1, link_length) }
  }
}

// Beads that share a neighbor may come closer, which is what lets the body bend.
fn least_gap(a: Int, b: Int) -> F64 {
  if (b - a).abs() == 2 { 1.85 * link_length } else { 2.0 * body_radius }
}

fn keep_apart(edit places: [Vector], is_slithering: Bool) {
  for a in 0..bead_count {
    var b = a + 2
    while b < bead_count {
      least = least_gap(a, b)
      room = (places[b] - places[a]).length() - least
      if room < 0.0 {
        if is_slithering and b > a + 3 {
          part_smoothly(edit places, a, b, -room)
        } else {
          space(edit places, a, b, least)
        }
      }

      // If this bead is far away, so are the next few.
      b += (room / (1.5 * link_length)).to_int_clamped(1, bead_count)
    }
  }
}

fn space(edit places: [Vector], a: Int, b: Int, distance: F64) {
  between = places[b] - places[a]
  shift = (between - between.with_length(distance)) * 0.5
  places[a] += shift
  places[b] -= shift
}

// Pushes each bead only across its own strand, so that neither catches between the other's beads.
fn part_smoothly(edit places: [Vector], a: Int, b: Int, overlap: F64) {
  push = (places[b] - places[a]).with_length(0.5 * overlap)
  (along_a, along_b) = (heading(places, a), heading(places, b))
  places[a] -= push - along_a * push.dot(along_a)
  places[b] += push - along_b * push.dot(along_b)
}

fn Physics.keep_in_water(self, edit next: [Vector], tank: Tank) {
  for bead in 0..bead_count {
    push = tank.nearest_water(next[bead], body_radius) - next[bead]
    pressure = push.length()
    if pressure == 0.0 { continue }
    travel = next[bead] - @places[bead]
    slide = travel - push * (travel.dot(push) / (pressure * pressure))
    next[bead] += push - slide.limited_to(friction * pressure)
  }
}

fn Physics.commit(edit self, edit fish: Hagfish, next: [Vector], is_slithering: Bool) {
  longest = if is_slithering { longest_slither } else { longest_step }
  steps = List.filled_by(bead_count, bead => (next[bead] - @places[bead]).limited_to(longest))
  var wanted = copy fish.body.beads
  for bead, place in @places { wanted[bead] = (place + steps[bead]).nearest_point() }
  fish.move(wanted)

  // A bead that was refused would only ask for the same step at the next tick, and stay stuck. So
  // it tries a shorter one, which also eases the strain on its links.
  if fish.body.beads != wanted {
    for bead, place in @places {
      if fish.body.beads[bead] == wanted[bead] { continue }
      if is_slithering {
        wanted[bead] = (place + relief(@places, bead)).nearest_point()
        continue
      }

      between = @places[max(bead - 1, 0)].toward(@places[min(bead + 1, bead_count - 1)], 0.5)
      wanted[bead] = (place.toward(between, 0.08) + steps[bead] * 0.15).nearest_point()
    }

    fish.move(wanted)
  }

  for bead in 0..bead_count {
    place = Vector.of(fish.body.beads[bead])
    @velocities[bead] = (place - @places[bead]) / tick
    @places[bead] = place
  }
}

// In a tight heap, the rules can refuse even that shorter step to every bead at once. This one is
// away from whichever of their limits the bead is nearest to, so it's the likeliest to be allowed.
fn relief(places: [Vector], bead: Int) -> Vector {
  var step = Vector {}
  for other, place in places {
    if other == bead { continue }
    offset = place - places[bead]
    is_link = (other - bead).abs() == 1
    strain = offset.length() - if is_link { link_length } else { least_gap(bead, other) }
    if not is_link and strain >= 0.0 { continue }
    limit = F64(if is_link { longest_link } else { clearance }) / F64(grains_per_unit)
    step += offset.with_length(0.03 * strain / ((offset.length() - limit).abs() + 0.5))
  }

  step.limited_to(0.3)
}
