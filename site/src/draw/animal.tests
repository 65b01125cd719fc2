import ../crossings
import ../helpers { body_shaped }
import ../knots { Kind }

test "at each of a knot's crossings, the strand that's listed as over is painted last" {
  kind = each(Kind.overhand, Kind.figure_eight)
  body = body_shaped(kind, 20)
  rings = cut_into_rings(body.beads.map(Vector.of), [0; bead_count])
  painted = back_to_front(rings)
    .filter(layer => not layer.is_shadow)
    .map(layer => rings[layer.slice].position)
  found = crossings.find(body.beads, 0, bead_count)
  expect 2 * found.size == kind.passes().size
  for crossing in found {
    expect (turn_of(painted, crossing.earlier) > turn_of(painted, crossing.later))
      == crossing.earlier_is_over
  }
}

test "at each of a knot's crossings, the upper strand's shadow falls on the lower one" {
  body = body_shaped(each(Kind.overhand, Kind.figure_eight), 20)
  rings = cut_into_rings(body.beads.map(Vector.of), [0; bead_count])
  layers = back_to_front(rings)
  for crossing in crossings.find(body.beads, 0, bead_count) {
    (earlier, later) = (slice_at(rings, crossing.earlier), slice_at(rings, crossing.later))
    (over, under) = if crossing.earlier_is_over { (earlier, later) } else { (later, earlier) }
    painted =
      layers.filter(layer => layer.slice == over or (layer.slice == under and not layer.is_shadow))
    expect painted.map(layer => (layer.slice, layer.is_shadow))
      == [(under, false), (over, true), (over, false)]
    for side in [-1.1, 1.1] { expect darkness_at(rings, over, rings[over].at(side)) > 0.3 }
    shadow = shadow_of(rings[over], rings[over + 1]) else panic("the upper strand is lifted")
    expect shadow.falls_on(rings, painted[1]).has(rings[under])
  }
}

// How much the shadows of a slice and its neighbors darken this point, from 0 to 1.
fn darkness_at(rings: [Ring], slice: Int, point: Vector) -> F64 {
  var light = 1.0
  for near in slice - 3..=slice + 3 {
    shadow = shadow_of(rings[near], rings[near + 1]) else continue
    light *= 1.0
      - shadow.opacity * max(1.0 - (point - shadow.center).flat().length() / shadow.radius, 0.0)
  }

  1.0 - light
}

fn slice_at(rings: [Ring], position: F64) -> Int {
  turn_of(rings.map(ring => ring.position), position)
}

fn turn_of(painted: [F64], position: F64) -> Int {
  painted.find((2.0 * position).floor() / 2.0) else panic("every half bead has a slice")
}

type Degrees = Int where 0 <= it < 360
type Turn = Int where 0 <= it <= 180
type Links = Int where 3 <= it <= 8
type Middle = Int where 4 <= it <= 76

// A body that sets out along `course` in the picture, and bends by `turn` round the bead `middle`,
// over a few links. A `roll` of 0 bends it toward the visitor, 90 sideways and 180 away.
data Bend { middle: Middle, links: Links, turn: Turn, roll: Degrees, course: Degrees }

fn Bend.places(self) -> List<Vector> {
  ahead = Vector.at_angle(F64(@course).to_radians())
  roll = Vector.at_angle(F64(@roll).to_radians())
  aside = Vector { z: roll.x } + ahead.across() * roll.y

  // All of it is near enough to the visitor to cast a shadow.
  var places: List<Vector> = [Vector { z: 1100.0 }]
  for bead in 1..bead_count {
    share = (F64(bead - @middle) / F64(@links) + 0.5).clamp(0.0, 1.0)
    turned = Vector.at_angle(F64(@turn).to_radians() * share)
    places.push(places[bead - 1] + (ahead * turned.x + aside * turned.y) * link_length)
  }

  places
}

// Whether the canvas would fill this point of a shape, which it does if the edge winds round it.
fn fills(corners: [Vector], point: Vector) -> Bool {
  var winding = 0
  for index, from in corners {
    to = corners[(index + 1) % corners.size]
    side = (to - from).across().dot((point - from).flat())
    if from.y <= point.y < to.y and side > 0.0 { winding += 1 }
    if to.y <= point.y < from.y and side < 0.0 { winding -= 1 }
  }

  winding != 0
}

// A round body looks like a row of balls from any side. So a layer that's `least` to `most` times
// as wide as the body has to cover such a ball at each bead, and to stay within the larger ones.
fn expect_round(bend: Bend, least: F64, most: F64, covers: fn(Vector) -> Bool) {
  places = bend.places()
  for bead in bend.middle - 4..=bend.middle + 4 {
    for step in 0..16 {
      spoke = Vector.at_angle(tau * (F64(step) + 0.3) / 16.0) * radius_at(F64(bead))
      expect covers(places[bead] + spoke * least)
      outside = places[bead] + spoke * most * 1.1
      if is_clear_of(places, outside, most) { expect not covers(outside) }
    }
  }
}

fn is_clear_of(places: [Vector], point: Vector, width: F64) -> Bool {
  for quarter in -4..=4 * bead_count {
    position = F64(quarter) / 4.0
    radius = radius_at(position.clamp(0.0, head))
    if (along(places, position) - point).flat().length() < width * radius { return false }
  }

  true
}

fn expect_round_layers(bend: Bend) {
  rings = cut_into_rings(bend.places(), [full_coat; bead_count])
  slices = List.filled_by(rings.size - 1, slice => (rings[slice], rings[slice + 1]))
  skin = slices.flat_map(((rear, front)) => bands_of(rear, front)).flat_map(band => band.shapes())
  expect_round(bend, 0.7, 1.15, point => skin.any(shape => fills(shape, point)))
  coat = sleeve.edge(coat_discs(rings, 0.0))
  expect_round(bend, 1.1, 1.9, point => fills(coat, point))
  shadows = slices.filter_map(((rear, front)) => shadow_of(rear, front))
  expect_round(
    bend,
    1.2,
    1.9,
    point => shadows.any(shadow => (shadow.center - point).flat().length() < shadow.radius),
  )
}

test "however the body bends, its skin, its coat and its shadow are round" (bend: Bend) {
  expect_round_layers(bend)
}

test "they're round where it points straight at the visitor or away, even at its ends" {
  (middle, turn, roll) = (each(4, 40, 76), each(90, 180), each(0, 180))
  expect_round_layers(Bend { middle, links: 4, turn, roll, course: 0 })
}
