// How large the close-up of a knot is, and where it goes in the picture.
import ./aquarium { Aquarium }
import ./knots { Kind, Knot }
import ./physics { body_radius }
import ./tank { Framing }
import ./vector { Vector }

// In the page's pixels, from the top left corner of the picture.
pub data Area { left: Int, top: Int, right: Int, bottom: Int }

pub fn Area.overlaps(self, other: Area) -> Bool {
  @left < other.right and other.left < @right and @top < other.bottom and other.top < @bottom
}

// The picture, and what the page has put in front of it. Only the title may ever be covered.
pub data Room { width: Int, height: Int, controls: List<Area>, title: Area }

// `scale` is the pixels to one of the tank's units.
pub data Inset { left: Int, top: Int, side: Int, scale: F64 }

pub fn Inset.area(self, margin: Int = 0) -> Area {
  Area {
    left: @left - margin,
    top: @top - margin,
    right: @left + @side + margin,
    bottom: @top + @side + margin,
  }
}

// In the tank's units. The full view has all of a whole knot's stretch, and so any fingers that it
// presses on. The tight one has just its loops, and is for when there's no room for more.
table views_of(kind: Kind) -> (F64, F64) {
  :overhand     => (172.0, 132.0)
  :figure_eight => (204.0, 164.0)
}

// With a full view this many pixels wide, the loops of either knot are over 100 across.
const least_full_side = 190.0

// These are in pixels. It keeps a gap from everything else, and changes size a step at a time.
const gap = 6
const size_step = 4

const pinch_radius = 24.0

// Returns none if there's no knot, or no room anywhere. It stays where it was, or gives way a
// little, for as long as it can.
pub fn follow(previous: Inset?, aquarium: Aquarium, room: Room) -> Inset? {
  claim if aquarium.fish.knot is none { result is none }
  claim if result is some(inset) {
    0 <= inset.left <= room.width - inset.side
      and 0 <= inset.top <= room.height - inset.side
      and every control in room.controls { not control.overlaps(inset.area()) }
  }

  // It covers neither the knot nor a pinch, and magnifies at least twice.
  spec tank_framing = aquarium.tank.framed_in(F64(room.width), F64(room.height))
  claim if result is some(inset) and aquarium.fish.knot is some(tied) {
    not (inset.scale < 2.0 * tank_framing.scale)
      and every busy in busy_areas(aquarium, tied, tank_framing) { not busy.overlaps(inset.area()) }
  }

  knot = try aquarium.fish.knot
  framing = aquarium.tank.framed_in(F64(room.width), F64(room.height))
  (full_view, tight_view) = views_of(knot.kind)
  scale = max(2.0 * framing.scale, least_full_side / full_view)
  (full, tight) = (pixels(full_view * scale), pixels(tight_view * scale))
  obstacles = room.controls + busy_areas(aquarium, knot, framing)

  kept = if previous is some(was) and was.scale == scale {
    was.giving_way(tight, full, room, obstacles)
  } else {
    none
  }

  if kept is some(inset) and (inset.side == full or not knot.is_whole()) { return inset }

  // The knot's route is roughly along the body, as that lies now.
  (from, _) = knot.span_on_body()
  route = aquarium.physics.places[from..].map(place => framing.pixel_at(place))
  best_spot(full, scale, room, obstacles, route)
    else kept
    else best_spot(tight, scale, room, obstacles, route)
}

fn pixels(length: F64) -> Int { length.floor().to_int_clamped(-1_000_000, 1_000_000) }

// Where the knot and the pinches are.
fn busy_areas(aquarium: Aquarium, knot: Knot, framing: Framing) -> List<Area> {
  (from, to) = knot.span_on_body()
  stretch = aquarium.physics.places[from..to]
  var areas: List<Area> = [area_round(stretch, body_radius, framing)]
  for hand, glove in aquarium.gloves {
    if aquarium.fish.grips[hand] is not none {
      areas.push(area_round([glove.place], pinch_radius, framing))
    }
  }

  areas
}

fn area_round(places: [Vector], radius: F64, framing: Framing) -> Area {
  var least = places[0], most = places[0]
  for place in places {
    least = Vector { x: min(least.x, place.x), y: min(least.y, place.y) }
    most = Vector { x: max(most.x, place.x), y: max(most.y, place.y) }
  }

  reach = Vector { x: radius, y: radius }
  (from, to) = (framing.pixel_at(least - reach), framing.pixel_at(most + reach))
  Area {
    left: pixels(from.x),
    top: pixels(from.y),
    right: pixels(to.x) + 1,
    bottom: pixels(to.y) + 1,
  }
}

fn Inset.is_clear(self, room: Room, obstacles: [Area]) -> Bool {
  spaced = @area(margin: gap)
  0 <= spaced.left
    and spaced.right <= room.width
    and 0 <= spaced.top
    and spaced.bottom <= room.height
    and not obstacles.any(obstacle => obstacle.overlaps(spaced))
}

// The spots that are clear, of those that are in line with this one or up against something.
fn Inset.clear_spots(self, room: Room, obstacles: [Area]) -> List<Inset> {
  claim every spot in result {
    identical(spot.scale, @scale) and spot.is_clear(room, obstacles)
  }

  var lefts: List<Int> = [@left, gap, room.width - gap - @side]
  var tops: List<Int> = [@top, gap, room.height - gap - @side]
  for obstacle in obstacles {
    lefts.extend([obstacle.left - gap - @side, obstacle.right + gap])
    tops.extend([obstacle.top - gap - @side, obstacle.bottom + gap])
  }

  lefts
    .flat_map(left => tops.map(top => Inset { ..self, left, top }))
    .filter(spot => spot.is_clear(room, obstacles))
}

// Edges aside or shrinks by as little as will keep it clear, and grows back when it can. A short
// way looks like being pushed, and not like a jump.
fn Inset.giving_way(self, tight: Int, full: Int, room: Room, obstacles: [Area]) -> Inset? {
  claim if result is some(spot) {
    identical(spot.scale, @scale) and spot.is_clear(room, obstacles)
  }

  avoided = if @area().overlaps(room.title) { obstacles.list() } else { obstacles + [room.title] }
  var side = min(@side + size_step, full)
  while side >= tight {
    resized = Inset { ..self, side }
    if resized.is_clear(room, avoided) { return resized }
    reach = if side > @side { 2 * size_step } else { side / 5 }
    nearest = resized.clear_spots(room, avoided).min_by(spot => @distance_to(spot))
    if nearest is some(spot) and @distance_to(spot) <= reach { return spot }
    side = if side > @side { @side } else { side - size_step }
  }

  none
}

fn Inset.distance_to(self, other: Inset) -> Int {
  (other.left - @left).abs() + (other.top - @top).abs()
}

// The clear spot that's furthest from the knot's route, and off the title if there is such a spot.
fn best_spot(side: Int, scale: F64, room: Room, obstacles: [Area], route: [Vector]) -> Inset? {
  claim if result is some(spot) {
    identical(spot.scale, scale) and spot.is_clear(room, obstacles)
  }

  corner = Inset { left: gap, top: gap, side, scale }
  corner.clear_spots(room, obstacles + [room.title]).min_by(spot => spot.crowding(route))
    else corner.clear_spots(room, obstacles).min_by(spot => spot.crowding(route))
}

// This is larger the nearer those pixels are, and largest if it covers them.
fn Inset.crowding(self, route: [Vector]) -> Int {
  half = F64(@side) / 2.0
  route.sum(pixel => {
    away = max((pixel.x - F64(@left) - half).abs(), (pixel.y - F64(@top) - half).abs())
    (1000.0 * (half / max(away, half)).powi(4)).to_int_clamped(0, 1000)
  })
}
