// The knots that the hagfish knows, and the stretch of body that one takes up.
import ./body { bead_count }
import ./crossings { Pass }
import ./vector { Vector }

// `size` is the number of beads that it takes to hold the knot.
pub table Kind | title: Str            | size: Int {
  overhand     | "an overhand knot"    | 35
  figure_eight | "a figure-eight knot" | 47
}

pub fn Kind.passes(self) -> List<Pass> {
  match self {
    :overhand => [:over(1), :under(2), :over(3), :under(1), :over(2), :under(3)]
    :figure_eight => [
      :over(1), :under(2), :over(3), :under(4), :over(2), :under(1), :over(4), :under(3),
    ]
  }
}

// The path that the body takes through the knot, with a point for each bead, from the tail's side.
pub fn Kind.path(self) -> [Vector] {
  match self {
    :overhand => overhand_path
    :figure_eight => figure_eight_path
  }
}

// A knot covers the beads `start..end()`. It hangs off the tail while it's being tied, and off the
// head while it's slipping off. Only one that hangs off the tail can be given up.
pub data Knot { kind: Kind, start: Int, is_given_up: Bool = false }
  where -kind.size < start < bead_count and (start < 0 or not is_given_up)

pub fn Knot.end(self) -> Int { @start + @kind.size }

pub fn Knot.covers(self, bead: Int) -> Bool { @start <= bead < @end() }

pub fn Knot.is_half_tied(self) -> Bool { @start < 0 }

pub fn Knot.is_whole(self) -> Bool { 0 <= @start and @end() <= bead_count }

// The rules are all stated with the four functions above, so this pins down what those mean.
pub proof fn covers_its_size(knot: Knot) {
  claim every bead: Int {
    knot.covers(bead) == (0 <= bead - knot.start < knot.kind.size)
  }

  claim knot.is_half_tied() == knot.covers(-1)
  claim knot.is_whole() == not (knot.covers(-1) or knot.covers(bead_count))
}

// The start and end of the part that's on the body, which leaves out any that hangs off an end.
pub fn Knot.span_on_body(self) -> (Int, Int) {
  claim 0 <= result.0 < result.1 <= bead_count
  claim every bead in 0..bead_count { @covers(bead) == (result.0 <= bead < result.1) }

  (max(@start, 0), min(@end(), bead_count))
}

fn path_through(points: [(Int, Int, Int)]) -> List<Vector> {
  points.map(((x, y, z)) => Vector { x: F64(x), y: F64(y), z: F64(z) })
}

// Each path is the shape that a loosely tied string of beads settled into, when it was pulled at
// both ends and pressed flat enough for its crossings to show.
const overhand_path = path_through([
  (-74, 0, -1), (-61, -1, 2), (-49, -1, 6), (-36, -1, 8), (-24, 2, 5),
  (-15, 5, -3), (-8, 13, -12), (1, 22, -15), (11, 29, -12), (22, 32, -6),
  (32, 30, 3), (38, 23, 11), (40, 12, 18), (38, -1, 21), (33, -12, 19),
  (25, -21, 13), (14, -25, 7), (3, -27, 1), (-9, -26, -5), (-19, -23, -11),
  (-29, -16, -17), (-36, -5, -20), (-39, 7, -19), (-38, 19, -13), (-33, 27, -5),
  (-25, 32, 3), (-14, 31, 10), (-3, 25, 14), (7, 16, 13), (14, 7, 7),
  (22, 3, -3), (34, 0, -7), (47, -1, -7), (59, -1, -2), (72, 0, 1),
])

const figure_eight_path = path_through([
  (-95, 0, -1), (-82, 0, 2), (-70, 0, 6), (-58, -1, 10), (-45, -3, 9),
  (-34, -6, 2), (-26, -11, -7), (-18, -19, -13), (-7, -25, -14), (6, -28, -11),
  (17, -29, -5), (28, -26, 1), (39, -22, 8), (47, -14, 14), (53, -3, 18),
  (56, 9, 18), (55, 21, 13), (49, 30, 6), (40, 35, -2), (29, 35, -9),
  (18, 29, -14), (9, 20, -14), (3, 9, -10), (0, 0, 0), (-2, -8, 9),
  (-8, -19, 14), (-16, -29, 14), (-27, -35, 9), (-38, -36, 3), (-48, -31, -5),
  (-54, -22, -12), (-56, -11, -17), (-54, 2, -18), (-48, 13, -15), (-39, 21, -8),
  (-29, 26, -2), (-18, 28, 4), (-6, 28, 10), (6, 25, 14), (17, 19, 14),
  (26, 12, 8), (34, 7, -1), (44, 4, -8), (57, 2, -10), (69, 0, -6),
  (82, 0, -2), (94, 0, 1),
])
