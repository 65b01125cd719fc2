// The glass, the sand and the rocks. The origin is on the sand, in the middle of the tank, so the
// water is at negative y.
import ./vector { Vector }

// A boulder that runs from the front of the tank to the back.
pub data Rock { center: Vector, radius: F64, seed: F64 }

const tall_pile = [
  Rock { center: Vector { x: 5.0, y: -128.0 }, radius: 84.0, seed: 2.3 },
  Rock { center: Vector { x: -15.0, y: -12.0 }, radius: 112.0, seed: 0.6 },
  Rock { center: Vector { x: 115.0, y: 8.0 }, radius: 56.0, seed: 4.0 },
]

const low_pile = [
  Rock { center: Vector { x: -20.0, y: -38.0 }, radius: 108.0, seed: 5.1 },
  Rock { center: Vector { x: 90.0, y: 4.0 }, radius: 60.0, seed: 1.4 },
]

fn moved_by(pile: [Rock], x: F64) -> List<Rock> {
  pile.map(rock => Rock { ..rock, center: rock.center + Vector { x } })
}

// No lump stands out further than this share of a rock's radius.
const lumpiness = 0.15

// How far it is from the rock's center to its edge. The drawing and the physics both go by this.
pub fn Rock.reach(self, angle: F64) -> F64 {
  lumps = 0.5 * (2.0 * angle + @seed).sin()
    + 0.35 * (3.0 * angle + 2.0 * @seed).sin()
    + 0.15 * (5.0 * angle + 3.0 * @seed).sin()
  @radius * (1.0 + lumpiness * lumps)
}

pub data Tank { width: F64, depth: F64, rocks: List<Rock> }

// The sand shows as a strip of this height, below the water.
pub const sand_height = 56.0

// The tank has the shape of the picture, and about the same room in it whatever that is.
pub fn Tank.shaped(aspect: F64) -> Tank {
  height = max((920_000.0 / aspect).sqrt(), 620.0)
  width = max(height * aspect, 720.0)

  // The rocks keep well away from the glass, since a knot can get wedged in a narrow gap.
  rocks = if width < 1080.0 {
    moved_by(tall_pile, -20.0)
  } else {
    moved_by(tall_pile, -220.0) + moved_by(low_pile, 210.0)
  }

  Tank { width, depth: width / aspect - sand_height, rocks }
}

// With the sand.
pub fn Tank.height(self) -> F64 { @depth + sand_height }

// Where a tank lies in a picture: the pixels to one of its units, and the pixel at its origin.
pub data Framing { scale: F64, origin: Vector }

// The whole tank shows, in the middle of the picture and as large as fits. The drawing and the
// pointer both go by this.
pub fn Tank.framed_in(self, width: F64, height: F64) -> Framing {
  scale = min(width / @width, height / @height())
  top = (height - scale * @height()) / 2.0
  Framing { scale, origin: Vector { x: width / 2.0, y: top + scale * @depth } }
}

pub fn Framing.place_at(self, pixel: Vector) -> Vector { (pixel - @origin) / @scale }

pub fn Framing.pixel_at(self, place: Vector) -> Vector { @origin + place.flat() * @scale }

// The nearest place at which a ball of this radius is in open water.
pub fn Tank.nearest_water(self, place: Vector, radius: F64) -> Vector {
  var moved = place
  for rock in @rocks {
    away = (moved - rock.center).flat()
    distance = away.length()
    if distance > rock.radius * (1.0 + lumpiness) + radius { continue }
    overlap = rock.reach(away.y.atan2(away.x)) + radius - distance
    if overlap > 0.0 { moved += away.with_length(overlap) }
  }

  side = @width / 2.0 - radius
  Vector { x: moved.x.clamp(-side, side), y: moved.y.clamp(radius - @depth, -radius), z: moved.z }
}
