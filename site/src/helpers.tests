import random { Rng }
import ./aquarium { Aquarium }
import ./body { Body, bead_count }
import ./commentary
import ./knots { Kind }
import ./tank { Tank }
import ./true_knots
import ./vector { Vector }

// In seconds.
pub const frame = 1.0 / 30.0

pub fn laptop() -> Aquarium { Aquarium(Tank.shaped(1.9)) }

pub fn body_shaped(kind: Kind, start: Int, height: F64 = 0.0) -> Body {
  var beads = true_knots.laid_out(kind, start)
  for edit bead in beads {
    bead = (Vector.of(bead) - Vector { y: height }).nearest_point()
  }

  Body.of(beads) else panic("a knot's path keeps the body's rules")
}

pub fn straight_body() -> Body { body_shaped(:overhand, bead_count) }

// `==` can't compare the slime's random numbers, so this compares all that can be seen.
pub fn are_alike(a: Aquarium, b: Aquarium) -> Bool {
  (a.tank, a.fish, a.physics, a.gloves) == (b.tank, b.fish, b.physics, b.gloves)
    and (a.slime.threads, a.lookout, a.activity()) == (b.slime.threads, b.lookout, b.activity())
    and (a.escapes, a.seconds, a.ticks) == (b.escapes, b.seconds, b.ticks)
    and a.chosen_kind == b.chosen_kind
}

pub fn headline_of(aquarium: Aquarium) -> Text { commentary.caption(aquarium).headline }

pub fn meddle(edit aquarium: Aquarium, edit rng: Rng) {
  hand = rng.below(2)
  match rng.below(12) {
    0..=2 => aquarium.grab(hand, rng.below(81))
    3 => aquarium.release(hand)
    4 => aquarium.refit(Tank.shaped(0.5 + 2.0 * rng.float()))
    else => aquarium.aim(hand, Vector { x: 1600.0 * (rng.float() - 0.5), y: -800.0 * rng.float() })
  }
}

// As the tail is hauled over the rocks of a square tank, it goes through a loop of the body. That
// takes these very numbers, so if the physics changes, search for others that jam the knot.
pub fn hauled_over_the_rocks() -> Aquarium {
  var aquarium = Aquarium(Tank.shaped(1.0))
  aquarium.advance(13.468803338153444)
  aquarium.grab(0, 74)
  aquarium.aim(0, Vector { x: -103.92502729572978, y: 68.4166745021656 })
  aquarium.grab(1, 10)
  aquarium.aim(1, Vector { x: -317.0088676026847, y: -31.759014737432867 })
  aquarium
}

// With these very numbers, it ties its knot into a stray one, and it jams both ways.
pub fn held_low_by_the_rocks() -> Aquarium {
  var aquarium = Aquarium(Tank.shaped(1.0))
  aquarium.advance(13.442844304929581)
  aquarium.grab(0, 74)
  aquarium.aim(0, Vector { x: -101.66167616428626, y: 68.0 })
  aquarium.grab(1, 10)
  aquarium.aim(1, Vector { x: -318.21115116229555, y: -32.0 })
  aquarium
}

// A line with loose ends is only knotted or not once you say how they're pulled. It's `loose` if
// that matters, as it does when an end lies just behind a loop.
pub type Tangle = untied | loose | tied

// Pulls both ends of the body toward the visitor, and then both away. This works in three
// dimensions, and shares nothing with the reading of crossings.
pub fn tangle_of(places: [Vector]) -> Tangle {
  match (comes_straight(places, 5000.0), comes_straight(places, -5000.0)) {
    (true, true) => :untied
    (false, false) => :tied
    else => :loose
  }
}

// Joins the ends at this depth, and cuts off every corner that nothing else passes through.
fn comes_straight(places: [Vector], depth: F64) -> Bool {
  var ring = copy places
  ring.push(places[places.size - 1] + Vector { x: 3.1, y: 1.7, z: depth })
  ring.push(places[0] + Vector { x: -2.3, y: 1.1, z: depth + 3.0 })

  // Nudging the corners keeps any four of them from lying in one plane.
  for index, edit corner in ring {
    corner += Vector { ..Vector.at_angle(F64(index * index)), z: F64(index * index * index).sin() }
      * 0.01
  }

  var corner = 0, kept = 0
  while ring.size > 3 and kept < ring.size {
    corner = (corner + 1) % ring.size
    if can_cut(ring, corner) {
      ring.remove(corner)
      kept = 0
    } else {
      kept += 1
    }
  }

  // It takes six straight sticks to make any knot.
  ring.size < 6
}

fn can_cut(ring: [Vector], corner: Int) -> Bool {
  (a, b, c) =
    (ring[(corner - 1).floor_mod(ring.size)], ring[corner], ring[(corner + 1) % ring.size])
  for ahead in 2..ring.size - 2 {
    (from, to) = (ring[(corner + ahead) % ring.size], ring[(corner + ahead + 1) % ring.size])
    turn = is_right_handed(from, to, a, b)
    if is_right_handed(a, b, c, from) != is_right_handed(a, b, c, to)
        and is_right_handed(from, to, b, c) == turn
        and is_right_handed(from, to, c, a) == turn {
      return false
    }
  }

  true
}

fn is_right_handed(origin: Vector, a: Vector, b: Vector, c: Vector) -> Bool {
  (u, v, w) = (a - origin, b - origin, c - origin)
  u.x * (v.y * w.z - v.z * w.y) + u.y * (v.z * w.x - v.x * w.z) + u.z * (v.x * w.y - v.y * w.x)
    > 0.0
}
