type Pixels = Int where 1 <= it <= 16_384

test "any tank shows whole in any picture, in the middle and as large as fits" (
  shape: (Pixels, Pixels),
  picture: (Pixels, Pixels),
) {
  tank = Tank.shaped(F64(shape.0) / F64(shape.1))
  (width, height) = (F64(picture.0), F64(picture.1))
  framing = tank.framed_in(width, height)

  // The room between each corner of the picture and the same corner of the tank.
  before = Vector { x: -tank.width / 2.0, y: -tank.depth } - framing.place_at(Vector {})
  after = framing.place_at(Vector { x: width, y: height })
    - Vector { x: tank.width / 2.0, y: sand_height }
  expect (before - after).length() < 0.001
  expect min(before.x, before.y).abs() < 0.001
}
