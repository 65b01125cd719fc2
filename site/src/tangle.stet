// Tells whether the whole body is really tied, whether or not the hagfish meant it to be.
import ./crossings { Pass }
import ./point { Point }
import ./vector { Vector }

// A line with loose ends is only knotted or not once you say how they're pulled. This one is tied
// if it stays knotted both when they're pulled toward the visitor, and when they're pulled away.
pub fn is_tied(places: [Vector]) -> Bool {
  is_knotted(joined(places, 2500.0)) and is_knotted(joined(places, -2500.0))
}

// The body as a ring, with its ends drawn out to this depth and joined there.
//
// Strands on the sand are exactly level, so a hair decides whether an end that's pulled from there
// goes over its neighbor or under. The slants and the nudges are part of what "tied" means, and
// have to match those in helpers.tests.
fn joined(places: [Vector], depth: F64) -> List<Point> {
  var corners = copy places
  corners.push(places[places.size - 1] + Vector { x: 1.55, y: 0.85, z: depth })
  corners.push(places[0] + Vector { x: -1.15, y: 0.55, z: depth })
  ring = List.filled_by(corners.size, index => {
    (corners[index] + Vector.at_angle(F64(index * index)) * 0.01).nearest_point()
  })

  ring + [ring[0]]
}

// This is Fox's test, as in true_knots.stet, for any number of colors at once. A ring can be
// colored with just those that share a factor with its determinant. That's always odd, and it's 1
// if the ring can be pulled into a circle, and more for every knot of under ten crossings.
fn is_knotted(ring: [Point]) -> Bool {
  passes = crossings.passes(ring, 0, ring.size)
  passes.size >= 6 and minor_of(coloring_rules(passes)) > 2.0
}

// The ring is cut into pieces wherever it goes under. Each crossing has a row, and each piece a
// column. A row says that the piece on top has the average of the two beneath it.
fn coloring_rules(passes: [Pass]) -> List<List<F64>> {
  pieces = passes.size / 2
  var rows = List.filled(pieces, List.filled(pieces, 0.0)), piece = 0
  for pass in passes {
    match pass {
      :over(number) => rows[number - 1][piece] += 2.0
      :under(number) => {
        rows[number - 1][piece] -= 1.0
        piece = (piece + 1) % pieces
        rows[number - 1][piece] -= 1.0
      }
    }
  }

  rows
}

// The size of the determinant of all but the last row and column, by Gaussian elimination.
fn minor_of(take rows: List<List<F64>>) -> F64 {
  size = rows.size - 1
  var product = 1.0
  for step in 0..size {
    for row in step + 1..size {
      if rows[row][step].abs() > rows[step][step].abs() { rows.swap(row, step) }
    }

    product *= rows[step][step].abs()
    for row in step + 1..size {
      share = rows[row][step] / rows[step][step]
      for column in step..size { rows[row][column] -= share * rows[step][column] }
    }
  }

  product
}
