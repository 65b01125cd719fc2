// The page's state: the aquarium, and what the visitor is doing with it.
import ./aquarium { Aquarium }
import ./tank { Tank }

// This is replaced as soon as the picture's shape is known.
pub var aquarium = Aquarium(Tank.shaped(2.0))

pub fn fit_tank(aspect: F64) {
  tank = Tank.shaped(aspect)
  if @aquarium.seconds == 0.0 { @aquarium = Aquarium(tank) } else { @aquarium.tank = tank }
}

pub fn advance(seconds: F64) { @aquarium.advance(seconds) }
