// The hagfish itself. It's cut into short slices, which are painted from the back of the tank to
// the front, so that each crossing shows which strand is on top.
import browser
import ../body { bead_count }
import ../hagfish { Coat, full_coat }
import ../physics { body_radius, heading }
import ../vector { Vector, along }
import ./pen { Pen, dot, glow, gradient, outline, stroke_curve }

const head = F64(bead_count - 1)
const toward_light = Vector { x: 0.25, y: -0.97 }

// A cut across the body, `position` beads from the tail.
data Ring { position: F64, center: Vector, forward: Vector, radius: F64, slime: F64 }

// A point on the ring, from the back at -1 to the belly at 1.
fn Ring.at(self, side: F64) -> Vector { @center + @forward.across() * (@radius * side) }

pub fn paint(pen: Pen, places: [Vector], coat: [Coat], seconds: F64) {
  rings = cut_into_rings(places, coat)
  paint_coat(pen, rings, seconds)
  for slice in back_to_front(rings) {
    (rear, front) = (rings[slice], rings[slice + 1])
    paint_shadow(pen, rear, front)
    paint_fin(pen, rear, front)
    if slice == rings.size - 2 { paint_barbels(pen, rear, seconds) }
    paint_skin(pen, rear, front)
    paint_markings(pen, rear, front)
  }
}

// A slice has the number of the ring behind it.
fn back_to_front(rings: [Ring]) -> List<Int> {
  var order = List.filled_by(rings.size - 1, slice => slice)
  order.sort_with((a, b) => rings[a].center.z < rings[b].center.z)
  order
}

// There are two rings to a bead, and a few more to round off each end.
fn cut_into_rings(places: [Vector], coat: [Coat]) -> List<Ring> {
  var positions: List<F64> = [-0.5, -0.42, -0.25]
  for half in 0..2 * bead_count - 1 { positions.push(F64(half) / 2.0) }
  positions.extend([head + 0.25, head + 0.45, head + 0.6, head + 0.68, head + 0.7])
  positions.map(position => {
    forward =
      (along(places, position + 0.6) - along(places, position - 0.6)).flat().with_length(1.0)
    center = (along(places, position - 0.25) + along(places, position + 0.25)) / 2.0
    Ring { position, center, forward, radius: radius_at(position), slime: slime_at(coat, position) }
  })
}

fn radius_at(position: F64) -> F64 {
  tail = 1.0 - 0.66 * (1.0 - (position / 17.0).clamp(0.0, 1.0)).powi(2)
  neck = 1.0 - 0.24 * ((position - head + 5.0) / 5.0).clamp(0.0, 1.0).powi(2)
  past_end = max(-position / 0.5, (position - head) / 0.7).clamp(0.0, 1.0)
  body_radius * tail * neck * (1.0 - 0.9999 * past_end * past_end).sqrt()
}

// From 0 for clean skin to 1 for a full coat.
fn slime_at(coat: [Coat], position: F64) -> F64 {
  behind = position.floor().to_int_clamped(0, bead_count - 1)
  ahead = position.ceil().to_int_clamped(0, bead_count - 1)
  F64(coat[behind] + coat[ahead]) / F64(2 * full_coat)
}

// The coat is one clear sleeve behind the whole body. Where the skin is clean, the body hides it.
fn paint_coat(pen: Pen, rings: [Ring], seconds: F64) {
  outline(pen, coat_outline(rings, seconds))
  pen.fill_style = "rgb(225 250 250 / 0.28)"
  pen.fill()
  pen.line_width = 1
  pen.stroke_style = "rgb(235 255 255 / 0.45)"
  pen.stroke()
}

fn coat_outline(rings: [Ring], seconds: F64) -> List<Vector> {
  back = rings.map(ring => ring.at(-coat_width(ring, seconds)))
  belly = rings.map(ring => ring.at(coat_width(ring, seconds + 2.0)))
  back + belly.reversed()
}

// As a multiple of the body's own width.
fn coat_width(ring: Ring, seconds: F64) -> F64 {
  ripple = (1.1 * ring.position + 1.5 * seconds).sin() + (0.47 * ring.position - seconds).sin()
  0.85 + ring.slime * (0.65 + 0.1 * ripple)
}

// Slices overlap a little, or the water would show between them.
fn skin_outline(rear: Ring, front: Ring) -> List<Vector> {
  (back, on) = (rear.forward * -0.8, front.forward * 0.8)
  [rear.at(-1.0) + back, front.at(-1.0) + on, front.at(1.0) + on, rear.at(1.0) + back]
}

fn paint_skin(pen: Pen, rear: Ring, front: Ring) {
  outline(pen, skin_outline(rear, front))

  // The belly is paler than the back, and a strand is dimmer the further away it is.
  facing = (rear.forward + front.forward).with_length(1.0).across()
  lit = facing.dot(toward_light)
  light = 1.0 + (rear.center.z / 130.0).clamp(-0.3, 0.12)
  center = rear.center.toward(front.center, 0.5)
  half = facing * max(rear.radius, front.radius)
  shine = 0.5 + 0.2 * lit
  pen.fill_style = gradient(pen, center - half, center + half, [
    (0.0, shade((96, 54, 78), light * (1.0 - 0.3 * lit), rear.slime)),
    (shine - 0.17, shade((178, 110, 126), light * (1.0 - 0.08 * lit), rear.slime)),
    (shine, shade((226, 166, 170), light, rear.slime)),
    (shine + 0.17, shade((204, 138, 142), light * (1.0 + 0.08 * lit), rear.slime)),
    (1.0, shade((132, 84, 98), light * (1.0 + 0.3 * lit), rear.slime)),
  ])
  pen.fill()
}

fn shade(color: (Int, Int, Int), light: F64, slime: F64) -> Text {
  (red, green, blue) = color
  "rgb({level(red, light, slime)} {level(green, light, slime)} {level(blue, light, slime)})"
}

// Slime turns the skin milky.
fn level(value: Int, light: F64, slime: F64) -> Int {
  lit = F64(value) * light
  (lit + (240.0 - lit) * 0.3 * slime).to_int_clamped(0, 255)
}

// A strand that's lifted toward the visitor darkens whatever lies just behind it.
fn paint_shadow(pen: Pen, rear: Ring, front: Ring) {
  if rear.center.z < 1.0 { return }
  dark = "rgb(14 8 22 / {min(rear.center.z / 14.0, 0.85).to_fixed(2)})"
  clear = "rgb(14 8 22 / 0)"
  outline(pen, shadow_outline(rear, front))
  pen.fill_style = gradient(pen, rear.at(-1.6), rear.at(1.6), [
    (0.0, clear),
    (0.3, dark),
    (0.7, dark),
    (1.0, clear),
  ])
  pen.fill()
}

fn shadow_outline(rear: Ring, front: Ring) -> List<Vector> {
  [rear.at(-1.6), front.at(-1.6), front.at(1.6), rear.at(1.6)]
}

// One low fin runs round the tail like a paddle, and on along the belly.
fn paint_fin(pen: Pen, rear: Ring, front: Ring) {
  if rear.position > 30.0 { return }
  pen.fill_style = "rgb(232 170 176 / 0.6)"
  for (side, length) in [(-1.0, 17.0), (1.0, 30.0)] {
    outline(pen, [
      rear.at(side),
      fin_edge(rear, side, length),
      fin_edge(front, side, length),
      front.at(side),
    ])
    pen.fill()
  }
}

fn fin_edge(ring: Ring, side: F64, length: F64) -> Vector {
  rounding = ((ring.position + 0.5) / 2.5).clamp(0.0, 1.0)
  height =
    10.0 * (rounding * (2.0 - rounding)).sqrt() * max(1.0 - ring.position / length, 0.0).powi(2)
  ring.at(side) + ring.forward.across() * (side * height) - ring.forward * (7.0 * (1.0 - rounding))
}

// A hagfish has a row of slime pores down each side, a row of gill holes, and a pale patch where
// another animal would have an eye.
fn paint_markings(pen: Pen, rear: Ring, front: Ring) {
  from_head = head - rear.position
  is_on_bead = rear.position == rear.position.floor()
  if is_on_bead and rear.position > 3.0 and from_head > 5.0 {
    dot(pen, rear.at(0.6).toward(front.at(0.6), 0.5), 1.1, "rgb(255 236 228 / 0.6)")
  }

  if 10.0 <= from_head < 16.0 {
    gill = rear.at(0.12).toward(front.at(0.12), 0.5)
    dot(pen, gill, 2.1, "rgb(250 215 208 / 0.5)")
    dot(pen, gill, 1.1, "#6d3a50")
  }

  if from_head == 1.5 {
    dot(pen, rear.at(-0.35).toward(front.at(-0.35), 0.5), 2.7, "rgb(255 240 232 / 0.75)")
  }

  if from_head == 0.5 {
    stroke_curve(
      pen,
      [rear.at(0.8), rear.at(0.4).toward(front.at(0.4), 0.6), front.at(0.55)],
      1.2,
      "#6d3a50",
    )
  }
}

// It's nearly blind, and feels its way with these.
fn paint_barbels(pen: Pen, snout: Ring, seconds: F64) {
  for (side, length) in [(-0.9, 13.0), (-0.3, 16.0), (0.45, 15.0), (1.2, 11.0)] {
    outward = snout.forward.across()
    root = snout.center - snout.forward * (1.0 + 3.0 * side.abs()) + outward * (6.0 * side)
    bend = side + 0.25 * (3.0 * seconds + 5.0 * side).sin()
    tip = root + (snout.forward + outward * bend).with_length(length)
    pen.begin_path()
    pen.move_to(root.x - 2.0 * outward.x, root.y - 2.0 * outward.y)
    middle = root + snout.forward * (0.55 * length)
    pen.quadratic_curve_to(middle.x - outward.x, middle.y - outward.y, tip.x, tip.y)
    pen.quadratic_curve_to(
      middle.x + outward.x,
      middle.y + outward.y,
      root.x + 2.0 * outward.x,
      root.y + 2.0 * outward.y,
    )
    pen.fill_style = "#dba5a8"
    pen.fill()
  }
}
