import ../crossings
import ../helpers { body_shaped }
import ../knots { Kind }

test "at each of a knot's crossings, the strand that's listed as over is painted last" {
  kind = each(Kind.overhand, Kind.figure_eight)
  body = body_shaped(kind, 20)
  rings = cut_into_rings(body.beads.map(Vector.of), [0; bead_count])
  painted = back_to_front(rings).map(slice => rings[slice].position)
  found = crossings.find(body.beads, 0, bead_count)
  expect 2 * found.size == kind.passes().size
  for crossing in found {
    expect (turn_of(painted, crossing.earlier) > turn_of(painted, crossing.later))
      == crossing.earlier_is_over
  }
}

fn turn_of(painted: [F64], position: F64) -> Int {
  painted.find((2.0 * position).floor() / 2.0) else panic("every half bead has a slice")
}
