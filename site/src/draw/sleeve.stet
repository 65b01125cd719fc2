// A sleeve is the patch that a disc of changing size sweeps as it moves along a line.
import math { pi }
import ../vector { Vector }

pub data Disc { center: Vector, radius: F64 }

// In radians. A curve in the edge is made of turns that are no sharper than this.
const sharpest_turn = 0.25

// Goes up one side of the discs and back down the other, and follows a disc's rim at each turn. On
// the inside of a bend, that takes it within the sleeve, which does no harm to a fill.
pub fn edge(discs: [Disc]) -> List<Vector> {
  row = without_swallowed(discs)
  tour = row + row[1..row.size - 1].reversed()
  var points = List<Vector>()
  for index, disc in tour {
    (before, after) = (tour[(index - 1).floor_mod(tour.size)], tour[(index + 1) % tour.size])
    (way_in, way_out) = (disc.center - before.center, after.center - disc.center)
    first = way_in.angle() - splay(before, disc)
    turn = bend(way_in, way_out) + splay(before, disc) - splay(disc, after)
    steps = (turn.abs() / sharpest_turn).ceil().to_int_clamped(1)
    for step in 0..steps {
      angle = first + turn * (F64(step) + 0.5) / F64(steps)
      points.push(disc.center + Vector.at_angle(angle) * disc.radius)
    }
  }

  points
}

// Where the way doubles straight back, as it does at each end, the edge goes round the outside.
fn bend(way_in: Vector, way_out: Vector) -> F64 {
  (ahead, aside) = (way_in.dot(way_out), way_in.across().dot(way_out))
  if aside == 0.0 and ahead < 0.0 { pi } else { aside.atan2(ahead) }
}

// How far round from the way between two discs their shared tangent touches them.
fn splay(from: Disc, to: Disc) -> F64 {
  ((from.radius - to.radius) / (to.center - from.center).length()).acos()
}

// A disc that's within its neighbor shares no tangent with it, and adds nothing to the sleeve.
fn without_swallowed(discs: [Disc]) -> List<Disc> {
  var kept = List<Disc>()
  for disc in discs {
    while kept.last() is some(last) and disc.swallows(last) { _ = kept.pop() }
    if not (kept.last() is some(last) and last.swallows(disc)) { kept.push(disc) }
  }

  kept
}

fn Disc.swallows(self, other: Disc) -> Bool {
  (other.center - @center).length() + other.radius <= @radius + 0.01
}

// Whether the point is inside the sleeve, and not just on its edge.
pub fn buries(discs: [Disc], point: Vector) -> Bool {
  for disc in discs {
    (x, y, reach) = (point.x - disc.center.x, point.y - disc.center.y, disc.radius - 0.5)
    if x.abs() < reach and x * x + y * y < reach * reach { return true }
  }

  false
}
