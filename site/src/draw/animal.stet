// The hagfish itself. It's cut into short slices, which are painted from the back of the tank to
// the front, so that each crossing shows which strand is on top.
import browser
import math { tau }
import ../body { bead_count }
import ../hagfish { Coat, full_coat }
import ../physics { body_radius, link_length }
import ../vector { Vector, along }
import ./pen { Pen, View, dot, fade, gradient, outline, stroke_curve }
import ./sleeve { Disc }

const head = F64(bead_count - 1)
const toward_light = Vector { x: 0.25, y: -0.97 }

// A cut across the body, `position` beads from the tail. `forward` is the way to the head in the
// picture. `tilt` is 1 where that way is straight at the visitor, and -1 where it's straight away.
data Ring { position: F64, center: Vector, forward: Vector, tilt: F64, radius: F64, slime: F64 }

// A point across the ring, from the back at -1 to the belly at 1.
fn Ring.at(self, side: F64) -> Vector { @center + @forward.across() * (@radius * side) }

// The share of its length that the body shows here, which is all of it side on and none end on.
fn Ring.flatness(self) -> F64 { max(1.0 - @tilt * @tilt, 0.0).sqrt() }

// A ring looks like a line from the side, and opens into a circle as the body turns end on. This is
// how far its visible half then bows back. It opens later than a real one would, since slices that
// bow on a gentle slope look like ribs.
fn Ring.bow(self) -> F64 { @radius * @tilt.powi(3) }

// Where `at` falls on that visible half.
fn Ring.on_skin(self, side: F64) -> Vector {
  @at(side) - @forward * (@bow() * (1.0 - side * side).sqrt())
}

// Where the body is end on, the skin curves out of sight, and darkens as it does at the flanks.
fn Ring.dimness(self) -> F64 { 0.8 * @tilt.powi(4) * @radius / body_radius }

fn Ring.toward(self, other: Ring, share: F64) -> Ring {
  Ring {
    ..self,
    center: @center.toward(other.center, share),
    forward: @forward.toward(other.forward, share).bearing(),
    tilt: @tilt + (other.tilt - @tilt) * share,
    radius: @radius + (other.radius - @radius) * share,
  }
}

pub fn paint(pen: Pen, places: [Vector], coat: [Coat], seconds: F64, view: View) {
  rings = cut_into_rings(places, coat)
  paint_coat(pen, rings, seconds)
  for layer in back_to_front(rings) {
    (rear, front) = (rings[layer.slice], rings[layer.slice + 1])
    if not view.sees(rear.center, 2.5 * body_radius) { continue }
    if layer.is_shadow {
      paint_shadow(pen, rings, layer)
      continue
    }

    paint_fin(pen, rear, front)
    if layer.slice == rings.size - 2 { paint_barbels(pen, rear, seconds) }
    for band in bands_of(rear, front) { paint_skin(pen, band) }
    paint_markings(pen, rear, front)
  }
}

// A slice or its shadow. A slice has the number of the ring behind it.
data Layer { slice: Int, depth: F64, is_shadow: Bool }

// A shadow goes behind the slices next to its own too, so that a strand doesn't darken itself.
fn back_to_front(rings: [Ring]) -> List<Layer> {
  var shadows = List<Layer>(), slices = List<Layer>()
  for slice in 0..rings.size - 1 {
    depth = rings[slice].center.z
    var deepest = depth
    for ring in rings[max(slice - 3, 0)..min(slice + 4, rings.size)] {
      deepest = min(deepest, ring.center.z)
    }

    shadows.push(Layer { slice, depth: deepest, is_shadow: true })
    slices.push(Layer { slice, depth, is_shadow: false })
  }

  // The sort is stable, so where the depths are equal, the shadows stay behind.
  var layers = shadows + slices
  layers.sort_with((a, b) => a.depth < b.depth)
  layers
}

// There are two rings to a bead, and a few more to round off each end.
fn cut_into_rings(places: [Vector], coat: [Coat]) -> List<Ring> {
  var positions: List<F64> = [-0.5, -0.42, -0.25]
  for half in 0..2 * bead_count - 1 { positions.push(F64(half) / 2.0) }
  positions.extend([head + 0.25, head + 0.45, head + 0.6, head + 0.68, head + 0.7])
  positions.map(position => {
    course = (along(places, position + 0.6) - along(places, position - 0.6)).with_length(1.0)
    center = (along(places, position - 0.25) + along(places, position + 0.25)) / 2.0
    Ring {
      position,
      center,
      forward: course.bearing(),
      tilt: course.z,
      radius: radius_at(position),
      slime: slime_at(coat, position),
    }
  })
}

fn radius_at(position: F64) -> F64 {
  tail = 1.0 - 0.66 * (1.0 - (position / 17.0).clamp(0.0, 1.0)).powi(2)
  neck = 1.0 - 0.24 * ((position - head + 5.0) / 5.0).clamp(0.0, 1.0).powi(2)
  past_end = max(-position / 0.5, (position - head) / 0.7).clamp(0.0, 1.0)
  body_radius * tail * neck * (1.0 - 0.9999 * past_end * past_end).sqrt()
}

// From 0 for clean skin to 1 for a full coat.
fn slime_at(coat: [Coat], position: F64) -> F64 {
  behind = position.floor().to_int_clamped(0, bead_count - 1)
  ahead = position.ceil().to_int_clamped(0, bead_count - 1)
  F64(coat[behind] + coat[ahead]) / F64(2 * full_coat)
}

// The coat is one clear sleeve behind the whole body. Where the skin is clean, the body hides it.
fn paint_coat(pen: Pen, rings: [Ring], seconds: F64) {
  discs = coat_discs(rings, seconds)
  edge = sleeve.edge(discs)
  outline(pen, edge)
  pen.fill_style = "rgb(225 250 250 / 0.28)"
  pen.fill()

  // Where the coat lies across itself, only its outside has a rim.
  outline(pen, edge[edge.size - 1..])
  for index, point in edge {
    middle = point.toward(edge[(index - 1).floor_mod(edge.size)], 0.5)
    if sleeve.buries(discs, middle) {
      pen.move_to(point.x, point.y)
    } else {
      pen.line_to(point.x, point.y)
    }
  }

  pen.line_width = 1
  pen.stroke_style = "rgb(235 255 255 / 0.45)"
  pen.stroke()
}

// The back and the belly ripple out of step, so each disc is a little to one side of its ring.
fn coat_discs(rings: [Ring], seconds: F64) -> List<Disc> {
  rings.map(ring => {
    (back, belly) = (coat_width(ring, seconds), coat_width(ring, seconds + 2.0))
    center = ring.at(ring.flatness() * (belly - back) / 2.0).flat()
    Disc { center, radius: ring.radius * (back + belly) / 2.0 }
  })
}

// As a multiple of the body's own width.
fn coat_width(ring: Ring, seconds: F64) -> F64 {
  ripple = (1.1 * ring.position + 1.5 * seconds).sin() + (0.47 * ring.position - seconds).sin()
  0.85 + ring.slime * (0.65 + 0.1 * ripple)
}

// A strip of skin that's narrow enough to be painted in one set of colors.
data Band { rear: Ring, front: Ring }

// Most slices are one band, but those in a sharp bend are several. The furthest comes first.
fn bands_of(rear: Ring, front: Ring) -> List<Band> {
  (turn, dimming) =
    ((front.forward - rear.forward).length(), (front.dimness() - rear.dimness()).abs())
  count = max(turn / 0.22, dimming / 0.06).ceil().to_int_clamped(1)
  if count == 1 { return [Band { rear, front }] }
  bands = List.filled_by(count, index => Band {
    rear: rear.toward(front, F64(index) / F64(count)),
    front: rear.toward(front, F64(index + 1) / F64(count)),
  })

  if rear.center.z < front.center.z { bands } else { bands.reversed() }
}

// The strip between the rings, and the further ring itself if that has opened. The nearer one is
// left to the next band.
fn Band.shapes(self) -> List<List<Vector>> {
  // Bands overlap a little, or the water would show between them.
  (back, on) = (@rear.forward * -0.8, @front.forward * 0.8)
  strip: List<Vector> = [
    @rear.at(-1.0) + back,
    @front.at(-1.0) + on,
    @front.at(1.0) + on,
    @rear.at(1.0) + back,
  ]
  far = if @rear.center.z < @front.center.z { @rear } else { @front }
  if far.bow().abs() < 1.0 { return [strip] }
  reach = far.forward * min(far.bow().abs() + 0.8, far.radius)
  [strip, circle.map(spoke => far.at(spoke.y) + reach * spoke.x)]
}

const circle = List.filled_by(24, step => Vector.at_angle(tau * F64(step) / 24.0))

fn paint_skin(pen: Pen, band: Band) {
  (rear, front) = (band.rear, band.front)

  // The belly is paler than the back, and a strand is dimmer the further away it is.
  facing = (rear.forward + front.forward).bearing().across()
  lit = facing.dot(toward_light)
  light = 1.0 + (rear.center.z / 130.0).clamp(-0.3, 0.12)
  center = rear.center.toward(front.center, 0.5)
  half = facing * max(rear.radius, front.radius)
  shine = 0.5 + 0.2 * lit
  pen.fill_style = gradient(pen, center - half, center + half, [
    (0.0, shade((96, 54, 78), light * (1.0 - 0.3 * lit), band)),
    (shine - 0.17, shade((178, 110, 126), light * (1.0 - 0.08 * lit), band)),
    (shine, shade((226, 166, 170), light, band)),
    (shine + 0.17, shade((204, 138, 142), light * (1.0 + 0.08 * lit), band)),
    (1.0, shade((132, 84, 98), light * (1.0 + 0.3 * lit), band)),
  ])
  for shape in band.shapes() {
    outline(pen, shape)
    pen.fill()
  }
}

// A dim band fades toward the color that's midway between the two flanks'.
fn shade(color: (Int, Int, Int), light: F64, band: Band) -> Text {
  (dimness, slime) = ((band.rear.dimness() + band.front.dimness()) / 2.0, band.rear.slime)
  red = level(F64(color.0) + F64(114 - color.0) * dimness, light, slime)
  green = level(F64(color.1) + F64(69 - color.1) * dimness, light, slime)
  blue = level(F64(color.2) + F64(88 - color.2) * dimness, light, slime)
  "rgb({red} {green} {blue})"
}

// Slime turns the skin milky.
fn level(value: F64, light: F64, slime: F64) -> Int {
  lit = value * light
  (lit + (240.0 - lit) * 0.3 * slime).to_int_clamped(0, 255)
}

// A strand that's lifted toward the visitor darkens any just behind it, and not the water.
fn paint_shadow(pen: Pen, rings: [Ring], layer: Layer) {
  shadow = shadow_of(rings[layer.slice], rings[layer.slice + 1]) else return
  shaded = shadow.falls_on(rings, layer)
  if shaded.is_empty() { return }
  pen.begin_path()
  for ring in shaded {
    pen.move_to(ring.center.x + ring.radius, ring.center.y)
    pen.arc(ring.center.x, ring.center.y, ring.radius, 0, tau)
  }

  pen.fill_style = fade(pen, shadow.center, shadow.radius, "14 8 22", shadow.opacity)
  pen.fill()
}

// Each slice casts a soft, round blot, and the blots run together.
data Shadow { center: Vector, radius: F64, opacity: F64 }

// The rings behind this layer that it darkens. Those just along its own strand are left out, and so
// are those that it barely touches, since they'd take time and hardly show.
fn Shadow.falls_on(self, rings: [Ring], layer: Layer) -> List<Ring> {
  own = rings[layer.slice].position
  rings.filter(ring => {
    (x, y, reach) =
      (ring.center.x - @center.x, ring.center.y - @center.y, @radius + 0.5 * ring.radius)
    ring.center.z < layer.depth
      and x * x + y * y < reach * reach
      and (ring.position - own).abs() > 3.0
  })
}

fn shadow_of(rear: Ring, front: Ring) -> Shadow? {
  if rear.center.z < 1.0 { return none }

  // Slices that are end on pile up in the picture, so each of them counts for less.
  share = min((front.center - rear.center).flat().length() / (link_length / 2.0), 1.0)
  Shadow {
    center: rear.center.toward(front.center, 0.5),
    radius: 1.7 * rear.radius,
    opacity: share * min(rear.center.z / 14.0, 0.85),
  }
}

// One low fin runs round the tail like a paddle, and on along the belly.
fn paint_fin(pen: Pen, rear: Ring, front: Ring) {
  if rear.position > 30.0 { return }
  pen.fill_style = "rgb(232 170 176 / 0.6)"
  for (side, length) in [(-1.0, 17.0), (1.0, 30.0)] {
    outline(pen, [
      rear.at(side),
      fin_edge(rear, side, length),
      fin_edge(front, side, length),
      front.at(side),
    ])
    pen.fill()
  }
}

fn fin_edge(ring: Ring, side: F64, length: F64) -> Vector {
  rounding = ((ring.position + 0.5) / 2.5).clamp(0.0, 1.0)
  height =
    10.0 * (rounding * (2.0 - rounding)).sqrt() * max(1.0 - ring.position / length, 0.0).powi(2)
  reach = ring.forward.across() * (side * height) - ring.forward * (7.0 * (1.0 - rounding))

  // It draws in where the body is end on, or it would stick out of a fold in corners.
  ring.at(side) + reach * ring.flatness()
}

// A hagfish has a row of slime pores down each side, a row of gill holes, and a pale patch where
// another animal would have an eye.
fn paint_markings(pen: Pen, rear: Ring, front: Ring) {
  from_head = head - rear.position
  is_on_bead = rear.position == rear.position.floor()
  if is_on_bead and rear.position > 3.0 and from_head > 5.0 {
    dot(pen, rear.on_skin(0.6).toward(front.on_skin(0.6), 0.5), 1.1, "rgb(255 236 228 / 0.6)")
  }

  if 10.0 <= from_head < 16.0 {
    gill = rear.on_skin(0.12).toward(front.on_skin(0.12), 0.5)
    dot(pen, gill, 2.1, "rgb(250 215 208 / 0.5)")
    dot(pen, gill, 1.1, "#6d3a50")
  }

  if from_head == 1.5 {
    dot(pen, rear.on_skin(-0.35).toward(front.on_skin(-0.35), 0.5), 2.7, "rgb(255 240 232 / 0.75)")
  }

  if from_head == 0.5 {
    stroke_curve(
      pen,
      [rear.on_skin(0.8), rear.on_skin(0.4).toward(front.on_skin(0.4), 0.6), front.on_skin(0.55)],
      1.2,
      "#6d3a50",
    )
  }
}

// It's nearly blind, and feels its way with these.
fn paint_barbels(pen: Pen, snout: Ring, seconds: F64) {
  for (side, length) in [(-0.9, 13.0), (-0.3, 16.0), (0.45, 15.0), (1.2, 11.0)] {
    outward = snout.forward.across()
    root = snout.center - snout.forward * (1.0 + 3.0 * side.abs()) + outward * (6.0 * side)
    bend = side + 0.25 * (3.0 * seconds + 5.0 * side).sin()
    tip = root + (snout.forward + outward * bend).with_length(length)
    pen.begin_path()
    pen.move_to(root.x - 2.0 * outward.x, root.y - 2.0 * outward.y)
    middle = root + snout.forward * (0.55 * length)
    pen.quadratic_curve_to(middle.x - outward.x, middle.y - outward.y, tip.x, tip.y)
    pen.quadratic_curve_to(
      middle.x + outward.x,
      middle.y + outward.y,
      root.x + 2.0 * outward.x,
      root.y + 2.0 * outward.y,
    )
    pen.fill_style = "#dba5a8"
    pen.fill()
  }
}
