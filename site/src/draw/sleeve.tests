fn disc(x: F64, radius: F64) -> Disc { Disc { center: Vector { x }, radius } }

test "a row of discs that doubles straight back has a round end, and a rim only on its outside" {
  discs = [disc(0.0, 10.0), disc(6.0, 10.0), disc(12.0, 10.0), disc(12.0, 10.0), disc(7.0, 10.0)]
  rim = edge(discs).filter(point => not buries(discs, point))
  expect rim.size < edge(discs).size and rim.any(point => point.x > 21.9)

  // The rim may be half a unit inside a disc, and half a unit more in the notch between two.
  for point in rim {
    expect (point - Vector { x: point.x.clamp(0.0, 12.0) }).length().is_near(10.0, 1.0)
  }
}

test "discs that are within their neighbors make no difference" {
  expect edge([disc(-2.0, 1.0), disc(0.0, 10.0), disc(20.0, 8.0), disc(22.0, 3.0)])
    == edge([disc(0.0, 10.0), disc(20.0, 8.0)])
}
