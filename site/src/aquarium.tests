import math
import ./crossings
import ./helpers { headline_of, laptop }
import ./physics { body_radius }

test "a hagfish that's put down sinks, and lies draped over the rocks" {
  var aquarium = laptop()
  aquarium.grab(0, 40)
  aquarium.advance(0.1)
  aquarium.release(0)
  aquarium.advance(4.0)
  places = aquarium.physics.places
  expect places.any(place => place.y < -200.0) and places.any(place => place.y > -20.0)

  // Only the head is still moving, as it noses about.
  expect aquarium.physics.velocities[..60].all(velocity => velocity.length() < 5.0)
  for place in places {
    expect (aquarium.tank.nearest_water(place, body_radius) - place).length() < 1.0
  }
}

test "left alone, it swims head first, rests, and then swims up off the rocks again" {
  var aquarium = laptop()
  aquarium.advance(2.0)
  speeds = List.filled_by(
    bead_count,
    bead => aquarium.physics.velocities[bead].dot(physics.heading(aquarium.physics.places, bead)),
  )
  expect aquarium.activity() == :swimming and speeds.sum() / 81.0 > 60.0
  aquarium.advance(20.0)
  expect aquarium.activity() == :resting and aquarium.physics.places[80].y > -280.0
  aquarium.advance(6.0)
  expect aquarium.activity() == :swimming and aquarium.physics.places[80].y < -300.0
}

test "the hagfish starts in open water, whatever the shape of the tank" {
  for aspect in [0.3, 0.6, 1.0, 1.9, 5.0] {
    aquarium = Aquarium(Tank.shaped(aspect))
    expect (aquarium.tank.width / (aquarium.tank.depth + tank.sand_height)).is_near(aspect, 0.001)
    for place in aquarium.physics.places {
      expect aquarium.tank.nearest_water(place, body_radius) == place
    }
  }
}

type Pixels = Int where 1 <= it <= 16_384

test "a picture of any size has a hagfish in its water, from the start or after a change" (
  width: Pixels,
  height: Pixels,
) {
  shaped = Tank.shaped(F64(width) / F64(height))
  var refitted = laptop()
  refitted.advance(tick)
  refitted.refit(shaped)
  for aquarium in [Aquarium(shaped), refitted] {
    var played = copy aquarium
    played.advance(0.1)
    for place in played.physics.places {
      expect (shaped.nearest_water(place, body_radius) - place).length() < 1.0
    }
  }
}

test "two hands can stretch the body a little, and no further" {
  var aquarium = laptop()
  aquarium.grab(0, 45)
  aquarium.grab(1, 75)
  aquarium.aim(0, Vector { x: -600.0, y: -450.0 })
  aquarium.aim(1, Vector { x: 600.0, y: -450.0 })
  aquarium.advance(0.9)
  span = (aquarium.physics.places[75] - aquarium.physics.places[45]).length()
  expect 1.04 < span / (30.0 * link_length) < 1.25
}

test "a small change of size leaves a free hagfish be, and one that would crush it keeps just the score and the choice of knot" {
  var aquarium = Aquarium { ..laptop(), escapes: 2, chosen_kind: :figure_eight }
  aquarium.advance(tick)
  fish = copy aquarium.fish
  aquarium.refit(Tank.shaped(1.8))
  expect aquarium.fish == fish and aquarium.tank == Tank.shaped(1.8)
  aquarium.refit(Tank.shaped(0.6))
  expect aquarium.fish == Aquarium(Tank.shaped(0.6)).fish
  expect aquarium.tank == Tank.shaped(0.6) and aquarium.escapes == 2
  expect aquarium.chosen_kind == :figure_eight
}

test "laid across itself in a plain loop and left, it's never said to be in a tangle" {
  var beads = [Point { x: 0, y: 0, z: 0 }; bead_count], place = Vector { x: -300.0, y: -300.0 }
  for bead in 0..bead_count {
    turned = (F64(bead - 25) / 30.0).clamp(0.0, 1.0)
    place += Vector.at_angle(-math.tau * turned) * link_length
    beads[bead] = Vector { ..place, z: 30.0 * turned }.nearest_point()
  }

  body = Body.of(beads) else panic("the loop keeps the body's rules")
  expect crossings.find(beads, 0, bead_count).size == 1
  var aquarium = Aquarium { ..laptop(), fish: Hagfish(body), physics: Physics(body) }

  // It stays where it's put only once it has been let go. As it slumps, it gains crossings.
  aquarium.grab(0, 40)
  aquarium.advance(tick)
  aquarium.release(0)
  for _ in 0..50 {
    aquarium.advance(0.1)
    expect not crossings.find(aquarium.fish.body.beads, 0, bead_count).is_empty()
    expect headline_of(aquarium) == "Limp, and covered in slime"
  }
}
