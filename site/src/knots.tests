test "each knot's path has the crossings that are listed for it" {
  for kind in Kind.all {
    beads = kind.path().map(place => place.nearest_point())
    expect beads.size == kind.size
    expect crossings.passes(beads, 0, beads.size) == kind.passes()
  }
}

test "each knot's path has evenly spaced beads, and room for the body to slide through" {
  for kind in Kind.all {
    path = kind.path()
    for a in 1..path.size {
      expect (path[a] - path[a - 1]).length().is_near(13.0, 1.2)
      for b in a + 3..path.size { expect (path[a] - path[b]).length() > 27.0 }
    }
  }
}
