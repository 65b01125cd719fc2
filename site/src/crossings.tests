fn line(corners: [(Int, Int, Int)]) -> List<Point> { corners.map(((x, y, z)) => Point { x, y, z }) }

// The line runs right, turns back, and comes down across its first link at this depth.
fn curl(depth: Int) -> List<Point> {
  line([(0, 0, 0), (40, 0, 0), (40, -10, 0), (10, -10, depth), (10, 10, depth)])
}

expect passes(line([(0, 0, 0), (10, 0, 0), (20, 5, 0), (30, 0, 0)]), 0, 4) == []
expect passes(curl(5), 0, 5) == [:under(1), :over(1)]
expect passes(curl(-5), 0, 5) == [:over(1), :under(1)]
expect find(curl(5), 0, 5) == [Crossing { earlier: 0.25, later: 3.5, earlier_is_over: false }]

test "only the stretch that's asked for is read, and it may hang off either end" {
  expect passes(curl(5), 1, 5) == []
  expect passes(curl(5), 0, 4) == []
  expect passes(curl(5), -3, 9) == [:under(1), :over(1)]
}

test "a crossing that falls exactly on a bead is counted once" {
  beads = line([(0, 0, 0), (40, 0, 0), (40, -10, 0), (10, -10, 5), (10, 0, 5), (10, 10, 5)])
  expect passes(beads, 0, 6) == [:under(1), :over(1)]
}

test "two crossings on one link are numbered in the order that they're met" {
  beads = line([(0, 0, 0), (40, 0, 0), (30, -9, 5), (30, 9, 5), (10, 9, -5), (10, -9, -5)])
  expect passes(beads, 0, 6) == [:over(1), :under(2), :over(2), :under(1)]
}

test "depth is compared where the links cross, and not at their ends" {
  beads = line([(0, 0, -10), (40, 0, 90), (40, -10, 0), (10, -10, 10), (10, 10, 10)])
  expect passes(beads, 0, 5) == [:over(1), :under(1)]
}
