// The threads of slime in the water. How much is on the skin is up to the rules, in hagfish.stet.
import random { Rng }
import ./body { Bead, bead_count }
import ./hagfish { Hagfish, full_coat }
import ./physics { body_radius, heading }
import ./tank { Tank }
import ./vector { Vector }

// Pores fire in a wave that spreads from a grip at this many beads a second, and for this many
// beads.
const spurt_speed = 30.0
const spurt_reach = 26.0

const most_threads = 150
const nodes_per_thread = 9

// In seconds. A thread that's adrift fades away over this time.
const dissolving_time = 8.0

data Spurt { bead: Bead, reach: F64 = 0.0 }

pub data Thread {
  // The bead that it's stuck to, or none once it's adrift.
  root: Bead?,
  // Which flank it comes from, as -1 or 1.
  side: F64,
  nodes: List<Vector>,
  // How far apart its nodes can be drawn.
  slack: F64,
  velocity: Vector,
  opacity: F64 = 1.0,
}

pub type Slime {
  pub readonly threads: List<Thread> = [],
  spurts: List<Spurt> = [],
  rng: Rng = random.new(11),
}

pub fn Slime.new() -> Slime { Slime {} }

pub fn Slime.spurt_from(edit self, bead: Bead) { @spurts.push(Spurt { bead }) }

pub fn Slime.advance(
  edit self,
  edit fish: Hagfish,
  places: [Vector],
  tank: Tank,
  now: F64,
  seconds: F64,
) {
  for spurt in copy @spurts {
    @fire_pores(edit fish, places, spurt, spurt.reach + spurt_speed * seconds)
  }

  for edit spurt in @spurts { spurt.reach += spurt_speed * seconds }
  @spurts.retain(spurt => spurt.reach < spurt_reach)

  for edit thread in @threads {
    thread.follow_wiping(fish)
    thread.drift(places, tank, now, seconds)
  }

  @threads.retain(thread => thread.opacity > 0.0)
}

fn Slime.fire_pores(edit self, edit fish: Hagfish, places: [Vector], spurt: Spurt, reach: F64) {
  for bead in 0..bead_count {
    distance = F64((bead - spurt.bead).abs())
    if not (spurt.reach <= distance < min(reach, spurt_reach)) { continue }
    thickness = 1.0 - (distance / spurt_reach).powi(2)
    fish.shed(bead, (thickness * F64(full_coat)).to_int_clamped(1, full_coat))
    if fish.coat[bead] > 0 and @threads.size < most_threads { @spin_thread(places, bead) }
  }
}

fn Slime.spin_thread(edit self, places: [Vector], bead: Bead) {
  side = if @rng.chance(0.5) { 1.0 } else { -1.0 }
  forward = heading(places, bead).flat()
  jet = forward.across() * side + forward * (1.2 * @rng.float() - 0.6)
  @threads.push(Thread {
    root: bead,
    side,
    nodes: List.filled(nodes_per_thread, pore(places, bead, side)),
    slack: 12.0 + 16.0 * @rng.float(),
    velocity: jet * (50.0 + 130.0 * @rng.float()),
  })
}

fn pore(places: [Vector], bead: Bead, side: F64) -> Vector {
  places[bead].flat() + heading(places, bead).across() * (side * body_radius)
}

// The knot pushes a thread's root along in front of it, and at last off the end of the body.
fn Thread.follow_wiping(edit self, fish: Hagfish) {
  root = @root else return
  knot = fish.knot else return
  if not knot.covers(root) { return }
  @root = Bead.of(if root - knot.start > knot.kind.size / 2 { knot.end() } else { knot.start - 1 })
}

fn Thread.drift(edit self, places: [Vector], tank: Tank, now: F64, seconds: F64) {
  @velocity *= 1.0 - min(1.3 * seconds, 1.0)
  for index in 0..nodes_per_thread {
    outward = F64(index) / F64(nodes_per_thread - 1)

    // Each thread also wanders in a way of its own, so that a bunch of them billows out.
    wander = Vector.at_angle(7.0 * @slack + 3.0 * outward + 0.4 * now) * 17.0
    moved = @nodes[index] + ((@velocity + wander) * outward + current(@nodes[index], now)) * seconds
    @nodes[index] = tank.nearest_water(moved, 2.0)
  }

  if @root is some(bead) {
    @nodes[0] = @nodes[0].toward(pore(places, bead, @side), min(30.0 * seconds, 1.0))
  } else {
    @opacity -= seconds / dissolving_time
  }

  for index in 1..nodes_per_thread {
    @nodes[index] = @nodes[index - 1] + (@nodes[index] - @nodes[index - 1]).limited_to(@slack)
  }
}

// Slow eddies, which comb the threads out and curl them.
fn current(place: Vector, now: F64) -> Vector {
  Vector {
    x: 9.0 + 13.0 * (place.y / 70.0 + 0.5 * now).sin() + 7.0 * (place.y / 23.0 - 0.9 * now).sin(),
    y: 2.0 + 11.0 * (place.x / 80.0 - 0.4 * now).sin() + 7.0 * (place.x / 27.0 + 0.8 * now).sin(),
  }
}
