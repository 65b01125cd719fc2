// Everything in the tank, and how it moves on in time. This knows nothing about the page.
import ./body { Body, bead_count }
import ./hagfish { Hagfish }
import ./physics { Physics, link_length, tick }
import ./point { Point }
import ./tank { Tank }
import ./vector { Vector }

pub data Aquarium {
  tank: Tank,
  fish: Hagfish,
  physics: Physics,
  seconds: F64 = 0.0,
  // Time that has passed, but is too short for a tick.
  spare_seconds: F64 = 0.0,
}

pub fn Aquarium.new(tank: Tank) -> Aquarium {
  body = wavy_body(tank)
  Aquarium { tank, fish: Hagfish(body), physics: Physics(body) }
}

// The hagfish starts above the rocks, in waves that are deep enough for it to fit the tank.
fn wavy_body(tank: Tank) -> Body {
  swing = if tank.width < 1000.0 { 1.3 } else { 0.75 }
  var places: List<Vector> = [Vector {}]
  for bead in 1..bead_count {
    angle = swing * (F64(bead) * 0.18 + 1.6).sin()
    places.push(places[bead - 1] + Vector.at_angle(angle) * link_length)
  }

  shift = Vector { x: -places[bead_count - 1].x / 2.0, y: -max(340.0, tank.depth * 0.5) }
  var beads = [Point { x: 0, y: 0, z: 0 }; bead_count]
  for bead, place in places { beads[bead] = (place + shift).nearest_point() }
  Body.of(beads) else panic("the first pose breaks the body's rules")
}

pub fn Aquarium.advance(edit self, seconds: F64) {
  @spare_seconds += seconds
  while @spare_seconds >= tick {
    @spare_seconds -= tick
    @seconds += tick
    @physics.advance(edit @fish, @tank)
  }
}
