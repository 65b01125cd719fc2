import ./body { Body, bead_count }
import ./knots { Kind }
import ./point { Point }
import ./vector { Vector }

// A straight body, but for a knot's shape that begins at the bead `start`.
pub fn body_shaped(kind: Kind, start: Int) -> Body {
  path = kind.path()
  var beads = [Point { x: 0, y: 0, z: 0 }; bead_count]
  for bead in 0..bead_count {
    nearest = (bead - start).clamp(0, kind.size - 1)
    beads[bead] = (path[nearest] + Vector { x: 13.0 * F64(bead - start - nearest) }).nearest_point()
  }

  Body.of(beads) else panic("a knot's path keeps the body's rules")
}

pub fn straight_body() -> Body { body_shaped(:overhand, bead_count) }
