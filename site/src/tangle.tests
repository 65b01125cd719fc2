import random
import ./body { bead_count }
import ./helpers { Tangle, straight_body, tangle_of }
import ./knots { Kind }
import ./true_knots { laid_out }
import ./vector { along }

test "each knot's shape is tied, wherever it is and whichever way it's turned over" {
  expect not is_tied(straight_body().beads.map(Vector.of))
  kind = each(Kind.overhand, Kind.figure_eight)
  places = laid_out(kind, each(0, 20, bead_count - kind.size)).map(Vector.of)
  expect is_tied(places) and is_tied(places.map(place => Vector { ..place, z: -place.z }))
}

test "a coil is no tangle, however many turns it has" {
  for turns in 1..=6 {
    coil = List.filled_by(bead_count, bead => {
      angle = 6.3 * F64(turns * bead) / F64(bead_count)
      Vector.at_angle(angle) * 60.0 + Vector { x: 2.0 * F64(bead), z: F64(bead) }
    })

    expect not is_tied(coil)
  }
}

// Cutting corners can get stuck on a line that isn't tied, and then shorter sticks usually free it.
fn tangle_however_cut(line: [Vector]) -> Tangle {
  for parts in 1..=10 {
    finer = List.filled_by((line.size - 1) * parts + 1, step => along(line, F64(step) / F64(parts)))
    if tangle_of(finer) != :tied { return tangle_of(finer) }
  }

  :tied
}

test "it agrees with pulling the line straight, on zigzags that are tied, loose and untied" {
  var rng = random.new(1), seen = Map<Tangle, Int>()
  for _ in 0..3000 {
    zigzag =
      List.filled_by(9, _ => Vector { x: rng.float(), y: rng.float(), z: rng.float() } * 300.0)
    found = tangle_however_cut(zigzag)
    expect is_tied(zigzag) == (found == :tied)
    seen.get_or_insert(found, 0) += 1
  }

  expect seen.size == 3 and seen.all((_, count) => count > 30)
}
