// Why the body's rules about beads mean that the flesh between them never passes through itself.
//
// The line from one bead to the next is a link. This file proves that links from different parts of
// the body are always further apart than three strides, so no stride can carry one through another.
import ./body { Body, bead_count, clearance, longest_link, longest_stride }
import ./point { Point }

// A place along a link is a number of thousandths, from one bead to the next.
const whole = 1000

// The middle of the body never comes this close to the middle of another part of it, in grains.
const narrowest_gap = 15_900
claim narrowest_gap > 3 * longest_stride

// A point that's measured in thousandths of a grain.
spec data Fine { x: Int, y: Int, z: Int }

spec fn fine(p: Point) -> Fine { Fine { x: whole * p.x, y: whole * p.y, z: whole * p.z } }

spec fn along(a: Point, b: Point, t: Int) -> Fine {
  Fine {
    x: whole * a.x + t * (b.x - a.x),
    y: whole * a.y + t * (b.y - a.y),
    z: whole * a.z + t * (b.z - a.z),
  }
}

spec fn gap_squared(a: Fine, b: Fine) -> Int {
  (a.x - b.x) * (a.x - b.x) + (a.y - b.y) * (a.y - b.y) + (a.z - b.z) * (a.z - b.z)
}

// The most that the squared distance to a link can fall short of that to the nearer of its ends.
spec fn sag() -> Int { whole * whole * longest_link * longest_link / 4 }

// The arithmetic of `clear_of_link`, with each squared distance as a plain number.
proof fn blend_is_large(to_a: Int, to_b: Int, link: Int, least: Int, t: Int) {
  require 0 <= t <= whole, to_a >= least, to_b >= least, 0 <= link <= longest_link * longest_link
  claim (whole - t) * to_a + t * to_b - whole * (t * (whole - t) * link) >= whole * (least - sag())

  prove 0 <= t * (whole - t) <= whole * whole / 4
}

// Whatever is far from both ends of a link is nearly as far from the rest of it.
proof fn clear_of_link(p: Fine, a: Point, b: Point, least: Int, t: Int) {
  require 0 <= t <= whole, point.are_within(a, b, longest_link)
  require gap_squared(p, fine(a)) >= least, gap_squared(p, fine(b)) >= least
  claim gap_squared(p, along(a, b, t)) >= least - sag()

  to_a = gap_squared(p, fine(a))
  to_b = gap_squared(p, fine(b))
  link = point.distance_squared(a, b)

  // This is Stewart's theorem.
  prove whole * gap_squared(p, along(a, b, t))
    == (whole - t) * to_a + t * to_b - whole * (t * (whole - t) * link)
  blend_is_large(to_a, to_b, link, least, t)
}

proof fn links_are_apart(a: Point, b: Point, c: Point, d: Point, s: Int, t: Int) {
  require 0 <= s <= whole, 0 <= t <= whole
  require point.are_within(a, b, longest_link), point.are_within(c, d, longest_link)
  require not point.are_within(a, c, clearance), not point.are_within(a, d, clearance)
  require not point.are_within(b, c, clearance), not point.are_within(b, d, clearance)
  claim gap_squared(along(a, b, s), along(c, d, t)) > whole * whole * narrowest_gap * narrowest_gap

  least = whole * whole * clearance * clearance
  clear_of_link(fine(c), a, b, least, s)
  clear_of_link(fine(d), a, b, least, s)
  clear_of_link(along(a, b, s), c, d, least - sag(), t)
}

// Links that are nearer neighbors than these are too short to bend round and meet.
pub proof fn never_meets_itself(body: Body, first: Int, second: Int, s: Int, t: Int) {
  require 0 <= first, first + 3 <= second < bead_count - 1, 0 <= s <= whole, 0 <= t <= whole
  claim gap_squared(
    along(body.beads[first], body.beads[first + 1], s),
    along(body.beads[second], body.beads[second + 1], t),
  ) > whole * whole * narrowest_gap * narrowest_gap

  links_are_apart(
    body.beads[first],
    body.beads[first + 1],
    body.beads[second],
    body.beads[second + 1],
    s,
    t,
  )
}
