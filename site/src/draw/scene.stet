// Everything that moves, painted afresh for each frame.
import browser
import ../aquarium { Aquarium }
import ../hagfish { hand_count }
import ../physics { are_places_of }
import ../tank { Tank }
import ../vector { Vector }
import ./animal
import ./glove
import ./labels
import ./threads
import ./pen { Pen, View, begin, begin_view, dot, whole_view }

pub fn paint(pen: Pen, aquarium: Aquarium, shows_numbers: Bool) {
  // The animal and its numbers are painted from the body and the slime that the rules are about.
  claim before animal.paint(_, places, coat, _, _) {
    are_places_of(places, aquarium.fish.body) and coat == aquarium.fish.coat
  }

  claim before labels.paint(_, fish, places, _) {
    identical(fish, aquarium.fish) and are_places_of(places, fish.body)
  }

  begin(pen, aquarium.tank)
  paint_marine_snow(pen, aquarium.tank, aquarium.seconds)
  paint_hagfish_and_hands(pen, aquarium, shows_numbers, whole_view)
}

// Fills a square canvas with this view of the knot.
pub fn paint_close_up(pen: Pen, aquarium: Aquarium, shows_numbers: Bool, view: View) {
  // It's painted from the very same body as the tank is, and so has the same overs and unders.
  claim before animal.paint(_, places, coat, _, _) {
    are_places_of(places, aquarium.fish.body) and coat == aquarium.fish.coat
  }

  claim before labels.paint(_, fish, places, _) {
    identical(fish, aquarium.fish) and are_places_of(places, fish.body)
  }

  begin_view(pen, view)
  paint_hagfish_and_hands(pen, aquarium, shows_numbers, view)
}

fn paint_hagfish_and_hands(pen: Pen, aquarium: Aquarium, shows_numbers: Bool, view: View) {
  for hand in 0..hand_count {
    glove.paint_fingers(pen, hand, aquarium.gloves[hand], aquarium.fish.grips[hand] is none)
  }

  threads.paint(pen, aquarium.slime.threads, view)
  animal.paint(pen, aquarium.physics.places, aquarium.fish.coat, aquarium.seconds, view)
  for hand in 0..hand_count {
    glove.paint_thumb(pen, hand, aquarium.gloves[hand], aquarium.fish.grips[hand] is none)
  }

  if shows_numbers {
    labels.paint(pen, aquarium.fish, aquarium.physics.places, view)
  }
}

// Each fleck's place follows from its number and the time, so there's nothing to remember.
fn paint_marine_snow(pen: Pen, tank: Tank, seconds: F64) {
  for fleck in 0..70 {
    number = F64(fleck)
    nearness = (number * 0.371).floor_mod(1.0)
    x = number * 0.618 * tank.width
      + 7.0 * seconds * nearness
      + 9.0 * (0.4 * seconds + number).sin()
    y = number * number * 41.3 + seconds * (4.0 + 8.0 * nearness)
    place = Vector {
      x: x.floor_mod(tank.width) - tank.width / 2.0,
      y: y.floor_mod(tank.depth) - tank.depth,
    }

    dot(pen, place, 0.6 + 1.2 * nearness, "rgb(205 235 235 / 0.22)")
  }
}
