// The rules measure in whole numbers, so that no rounding can blur whether two things touch.

// There are this many grains to one unit of the tank, which is about a pixel on a laptop.
pub const grains_per_unit = 1000

pub const farthest = 4_000_000

pub type Coordinate = Int where -farthest <= it <= farthest

// A place in grains. x points right, y points down, and z points out at the visitor.
pub data Point { x: Coordinate, y: Coordinate, z: Coordinate }

pub fn distance_squared(a: Point, b: Point) -> Int {
  (x, y, z) = (a.x - b.x, a.y - b.y, a.z - b.z)
  x * x + y * y + z * z
}

pub fn are_within(a: Point, b: Point, distance: Coordinate) -> Bool {
  distance_squared(a, b) <= distance * distance
}
