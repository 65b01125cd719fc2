// Why each knot that the hagfish knows is a true knot, and fits the stretch that it's given.
//
// The build works these facts out from the tables in knots.stet, so none of this runs on the page.
import ./body { Body, bead_count }
import ./crossings { Pass }
import ./knots { Kind }
import ./point { Point }
import ./vector { Vector }

// A straight body, but for a knot's shape that begins at the bead `start`.
pub fn laid_out(kind: Kind, start: Int) -> [Point; bead_count] {
  path = kind.path()
  var beads = [Point { x: 0, y: 0, z: 0 }; bead_count]
  for bead in 0..bead_count {
    nearest = (bead - start).clamp(0, kind.size - 1)
    beads[bead] = (path[nearest] + Vector { x: 13.0 * F64(bead - start - nearest) }).nearest_point()
  }

  beads
}

// Wherever the knot is laid, the body keeps its rules, and has the knot's crossings and no others.
fn fits_its_stretch(kind: Kind) -> Bool {
  for start in 0..=bead_count - kind.size {
    beads = laid_out(kind, start)
    if Body.of(beads) is none
        or crossings.passes(beads, start, start + kind.size) != kind.passes()
        or crossings.passes(beads, 0, bead_count) != kind.passes() {
      return false
    }
  }

  kind.path().size == kind.size
}

// This is Fox's test. Cut the line wherever it goes under, and give each piece a number, so that at
// every crossing the piece on top has the average of the two beneath it, modulo `colors`. No moving
// of the line changes whether that can be done with more than one number, and for a line that can
// be pulled straight, it can't.
fn is_colorable(passes: [Pass], colors: Int) -> Bool {
  pieces = passes.size / 2
  for choice in 0..colors.pow(pieces) {
    coloring = List.filled_by(pieces, piece => choice / colors.pow(piece) % colors)
    if coloring.any(color => color != coloring[0]) and is_balanced(passes, coloring, colors) {
      return true
    }
  }

  false
}

// The ends are joined, so the last piece is the first again.
fn is_balanced(passes: [Pass], coloring: [Int], colors: Int) -> Bool {
  var balances = List.filled(coloring.size, 0), piece = 0
  for pass in passes {
    match pass {
      :over(number) => balances[number - 1] += 2 * coloring[piece]
      :under(number) => {
        next = (piece + 1) % coloring.size
        balances[number - 1] -= coloring[piece] + coloring[next]
        piece = next
      }
    }
  }

  balances.all(balance => balance % colors == 0)
}

const kinds_that_fit = Kind.all.filter(fits_its_stretch)
const three_colored = Kind.all.filter(kind => is_colorable(kind.passes(), 3))
const five_colored = Kind.all.filter(kind => is_colorable(kind.passes(), 5))

pub proof fn is_a_true_knot(kind: Kind) {
  claim kinds_that_fit.has(kind)

  // Each passes the test with a different number of colors, so they're also different knots.
  claim three_colored.has(kind) == (kind == :overhand)
  claim five_colored.has(kind) == (kind == :figure_eight)
}
