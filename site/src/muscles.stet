// What the hagfish can do with its own body. Each function changes the places that the beads are
// coasting to, and the rules still have the last word.
import ./knots { Kind }
import ./physics { gravity, heading, tick }
import ./vector { Vector, along }

// The share of the way to its place in the knot that a bead is drawn in a tick.
const knot_firmness = 0.16

// Other parts of the body are nudged out of this circle, so that they aren't tied into the knot.
const elbow_room = 95.0

// Bends the body to a knot's path, which begins `phase` beads from the tail. As the phase grows,
// each bead follows the one behind it through the bends, and so the knot travels.
//
// The path is laid wherever it best fits the body as it is. The muscles then push on nothing but
// each other, and the knot is free to swing and sink.
pub fn hold_knot(edit places: [Vector], kind: Kind, phase: F64, strength: F64) {
  members = members_of(kind, phase, places.size)
  total = members.sum(member => member.effort)
  if total <= 0.0 { return }

  var body_center = Vector {}, path_center = Vector {}
  for member in members {
    body_center += places[member.bead].flat() * (member.effort / total)
    path_center += member.on_path.flat() * (member.effort / total)
  }

  var turn = Vector {}
  for member in members {
    (from, to) = ((member.on_path - path_center).flat(), places[member.bead] - body_center)
    turn += Vector { x: from.dot(to), y: from.across().dot(to) } * member.effort
  }

  turn = turn.with_length(1.0)
  for member in members {
    from = member.on_path - path_center
    goal = body_center + turn * from.x + turn.across() * from.y + Vector { z: from.z }
    places[member.bead] = places[member.bead].toward(goal, knot_firmness * strength * member.effort)
  }

  clear_room(edit places, body_center, phase - 7.0, phase + F64(kind.size) + 7.0)
}

// A bead that's in the knot. Its effort fades toward each end, so that it joins and leaves gently.
data Member { bead: Int, on_path: Vector, effort: F64 }

fn members_of(kind: Kind, phase: F64, bead_count: Int) -> List<Member> {
  var members = List<Member>()
  for bead in 0..bead_count {
    position = F64(bead) - phase
    effort = min(min(position + 0.5, F64(kind.size) - 0.5 - position) / 2.5, 1.0)
    if effort > 0.0 {
      members.push(Member { bead, on_path: along(kind.path(), position), effort })
    }
  }

  members
}

fn clear_room(edit places: [Vector], center: Vector, from: F64, to: F64) {
  for bead in 0..places.size {
    away = (places[bead] - center).flat()
    if from < F64(bead) < to or away.length() > elbow_room { continue }
    places[bead] += away.with_length(60.0 * (elbow_room - away.length()) * tick * tick)
  }
}

// A hagfish that's working hard holds up this share of its own weight.
pub fn tread_water(edit places: [Vector], share: F64) {
  for edit place in places { place.y -= share * gravity * tick * tick }
}

// Sends waves down the body from the head to the tail.
pub fn undulate(edit places: [Vector], seconds: F64, vigor: F64) {
  for bead in 0..places.size {
    wave = (0.2 * F64(bead) + 6.0 * seconds).sin()
    places[bead] += heading(places, bead).across() * (1500.0 * vigor * wave * tick * tick)
  }
}

// Glides forward, with the head leading the way to `goal`.
pub fn swim(edit places: [Vector], goal: Vector, vigor: F64) {
  head = places.size - 1
  for bead in 0..places.size {
    places[bead] += heading(places, bead) * (250.0 * vigor * tick * tick)
  }

  for bead in head - 7..=head {
    places[bead] += (goal - places[head]).with_length(800.0 * vigor * tick * tick)
  }
}

// Even at rest, it lifts its head and noses about.
pub fn sniff(edit places: [Vector], seconds: F64) {
  lift = 1.0 + 0.8 * (1.1 * seconds).sin() + 0.3 * (2.7 * seconds).sin()
  tread_water(edit places[places.size - 7..], lift)
}
