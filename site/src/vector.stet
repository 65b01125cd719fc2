import ./point { Point, farthest, grains_per_unit }

// A place, a direction or a speed, in the tank's units. The axes are those of a Point.
pub data Vector { x: F64 = 0.0, y: F64 = 0.0, z: F64 = 0.0 }
pub Vector is vector

pub fn Vector.of(point: Point) -> Vector {
  claim (result.x * 1000.0 - F64(point.x)).abs() < 1e-6
  claim (result.y * 1000.0 - F64(point.y)).abs() < 1e-6
  claim (result.z * 1000.0 - F64(point.z)).abs() < 1e-6

  Vector { x: F64(point.x), y: F64(point.y), z: F64(point.z) } / F64(grains_per_unit)
}

pub fn Vector.nearest_point(self) -> Point {
  Point { x: nearest_grain(@x), y: nearest_grain(@y), z: nearest_grain(@z) }
}

fn nearest_grain(units: F64) -> point.Coordinate {
  (units * F64(grains_per_unit)).round().to_int_clamped(-farthest, farthest)
}

pub fn Vector.dot(self, other: Vector) -> F64 { @x * other.x + @y * other.y + @z * other.z }

pub fn Vector.length(self) -> F64 { @dot(self).sqrt() }

// The same direction at another length. A vector of zero has no direction, and stays zero.
pub fn Vector.with_length(self, length: F64) -> Vector {
  own_length = @length()
  if own_length == 0.0 { self } else { self * (length / own_length) }
}

pub fn Vector.limited_to(self, length: F64) -> Vector {
  if @length() <= length { self } else { @with_length(length) }
}

pub fn Vector.toward(self, other: Vector, share: F64) -> Vector { self + (other - self) * share }

// As the visitor sees it, through the glass.
pub fn Vector.flat(self) -> Vector { Vector { x: @x, y: @y } }

// A quarter turn clockwise, in the picture.
pub fn Vector.across(self) -> Vector { Vector { x: -@y, y: @x } }

pub fn Vector.at_angle(angle: F64) -> Vector { Vector { x: angle.cos(), y: angle.sin() } }

// The way that it points in the picture. One that's seen end on counts as pointing right.
pub fn Vector.angle(self) -> F64 { @y.atan2(@x) }

// The same way, as a flat vector whose length is always 1.
pub fn Vector.bearing(self) -> Vector { Vector.at_angle(@angle()) }

// Reads a line of points between them, so that 2.5 is halfway from the third to the fourth.
pub fn along(line: [Vector], position: F64) -> Vector {
  require line.size >= 2

  index = position.floor().to_int_clamped(0, line.size - 2)
  line[index].toward(line[index + 1], position - F64(index))
}
