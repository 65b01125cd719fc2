import random
import ./point
import ./vector { Vector }

fn line(corners: [(Int, Int, Int)]) -> List<Point> { corners.map(((x, y, z)) => Point { x, y, z }) }

// The line runs right, turns back, and comes down across its first link at this depth.
fn curl(depth: Int) -> List<Point> {
  line([(0, 0, 0), (40, 0, 0), (40, -10, 0), (10, -10, depth), (10, 10, depth)])
}

expect passes(line([(0, 0, 0), (10, 0, 0), (20, 5, 0), (30, 0, 0)]), 0, 4) == []
expect passes(curl(5), 0, 5) == [:under(1), :over(1)]
expect passes(curl(-5), 0, 5) == [:over(1), :under(1)]
expect find(curl(5), 0, 5) == [Crossing { earlier: 0.25, later: 3.5, earlier_is_over: false }]

test "only the stretch that's asked for is read, and it may hang off either end" {
  expect passes(curl(5), 1, 5) == []
  expect passes(curl(5), 0, 4) == []
  expect passes(curl(5), -3, 9) == [:under(1), :over(1)]
}

test "a crossing that falls exactly on a bead is counted once" {
  beads = line([(0, 0, 0), (40, 0, 0), (40, -10, 0), (10, -10, 5), (10, 0, 5), (10, 10, 5)])
  expect passes(beads, 0, 6) == [:under(1), :over(1)]
}

test "two crossings on one link are numbered in the order that they're met" {
  beads = line([(0, 0, 0), (40, 0, 0), (30, -9, 5), (30, 9, 5), (10, 9, -5), (10, -9, -5)])
  expect passes(beads, 0, 6) == [:over(1), :under(2), :over(2), :under(1)]
}

test "depth is compared where the links cross, and not at their ends" {
  beads = line([(0, 0, -10), (40, 0, 90), (40, -10, 0), (10, -10, 10), (10, 10, 10)])
  expect passes(beads, 0, 5) == [:over(1), :under(1)]
}

// A plain reader, which walks along the line and notes what it meets on each link. It solves for
// where two links meet, and knows nothing of ties.
fn walk(beads: [Point]) -> List<Pass> {
  var walked = List<Pass>(), numbers = Map<(Int, Int), Int>()
  for own in 0..beads.size - 1 {
    var met = List<(F64, Int, Bool)>()
    for other in 0..beads.size - 1 {
      if (own - other).abs() < 2 { continue }
      (here, there) = (Vector.of(beads[own]), Vector.of(beads[other]))
      (run, other_run) = (Vector.of(beads[own + 1]) - here, Vector.of(beads[other + 1]) - there)
      share = (there - here).dot(other_run.across()) / run.dot(other_run.across())
      other_share = (here - there).dot(run.across()) / other_run.dot(run.across())
      if 0.0 < share < 1.0 and 0.0 < other_share < 1.0 {
        met.push((share, other, (here + run * share).z > (there + other_run * other_share).z))
      }
    }

    for (_, other, is_over) in met.sorted_by(meeting => meeting.0) {
      pair = (min(own, other), max(own, other))
      if not numbers.has(pair) { numbers[pair] = numbers.size + 1 }
      number = numbers.get(pair) else panic("it has just been numbered")
      walked.push(if is_over { :over(number) } else { :under(number) })
    }
  }

  walked
}

test "any stretch of a tangle reads the same as it does to someone who walks along it" (seed: u32) {
  var rng = random.new(seed)
  for reach in [30_000, point.farthest] {
    var beads = List<Point>()
    for _ in 0..16 {
      beads.push(Point {
        x: rng.below(2 * reach) - reach,
        y: rng.below(2 * reach) - reach,
        z: rng.below(2 * reach) - reach,
      })
    }

    (from, to) = (rng.below(9) - 3, 10 + rng.below(10))
    expect passes(beads, from, to) == walk(beads[max(from, 0)..min(to, 16)])
  }
}

// With so few places, beads often fall exactly on links and on each other.
type Peg = Int where -1 <= it <= 1
type Wander = List<(Peg, Peg)> where it.size <= 4

test "a strand from left to right crosses one from top to bottom an odd number of times" (
  across: Wander,
  down: Wander,
) {
  var corners: List<(Int, Int, Int)> = [(-9, 0, 5)]
  for (x, y) in across { corners.push((x, y, 5)) }
  corners.extend([(9, 0, 5), (9, -9, 0), (0, -9, -5)])
  turn = F64(corners.size - 2)
  for (x, y) in down { corners.push((x, y, -5)) }
  corners.push((0, 9, -5))

  found = find(line(corners), 0, corners.size).filter(c => c.earlier < turn < c.later)
  expect found.size % 2 == 1 and found.all(crossing => crossing.earlier_is_over)
}

test "strands that change places while they lie side by side on the sand cross once" {
  // Each has two beads on the sand, at exactly the same height. The first is above the second where
  // it lifts off, and was below it where the second came down.
  way = each(1, -1)
  corners = [
    (-20, -9, 5), (-10, 0, 5), (10, 0, 5), (20, -9, 5), (20, -30, 0),
    (-15, -30, -5), (0, 0, -5), (20, 0, -5), (30, -9, -5),
  ]

  beads = line(corners.map(((x, y, z)) => (way * x, y, z)))
  expect passes(beads, 0, 9) == [:over(1), :under(1)]
}
