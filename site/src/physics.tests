import ./helpers { body_shaped }

test "a bead whose step is refused isn't left stuck, but eases the strain on its link" {
  straight_in_water = body_shaped(:overhand, bead_count, height: 500.0)
  tank = Tank { width: 3000.0, depth: 1000.0, rocks: [] }
  var fish = Hagfish(straight_in_water), physics = Physics(straight_in_water)
  var lengths = List<F64>()
  for _ in 0..2 {
    var next = copy physics.places
    next[0].x -= 3.8
    physics.move_ordinarily(edit fish, tank, edit next)
    physics.catch_up_with(fish.body)
    lengths.push((physics.places[1] - physics.places[0]).length())
  }

  // The first step takes the link from 13 units to 16.8, and a second would pass the limit of 17.
  expect lengths[0].is_near(16.8, 0.001) and 16.0 < lengths[1] < 16.75
}
