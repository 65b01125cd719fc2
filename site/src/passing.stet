// Why the body's rules about beads mean that the line through them never passes through itself.
//
// The line from one bead to the next is a link. This file follows every point of every link through
// every moment of a move, and proves that no two of them ever meet.
//
// A place along a link, or a moment in a stride, is a fraction such as `t / whole`. `whole` can be
// any number, so the claims leave out no place and no moment.
import ./body { Bead, Body, bead_count, clearance, is_a_move, longest_link, longest_stride }
import ./point { Point }

// These are in grains. Links with two or more others between them are always this far apart.
const narrowest_gap = 15_900
claim narrowest_gap > 3 * longest_stride

// Even in mid-stride, beads that aren't neighbors are this far apart.
const clearance_in_stride = 19_890

// Even in mid-stride, and with only one other between them, links are this far apart.
const gap_in_stride = 2_800

// A point that's measured in some fraction of a grain.
spec data Fine { x: Int, y: Int, z: Int }

spec fn exact(p: Point) -> Fine { Fine { x: p.x, y: p.y, z: p.z } }

// The point that's `t / whole` of the way from a to b, in a unit that's `whole` times as fine.
spec fn along(a: Fine, b: Fine, t: Int, whole: Int) -> Fine {
  Fine {
    x: (whole - t) * a.x + t * b.x,
    y: (whole - t) * a.y + t * b.y,
    z: (whole - t) * a.z + t * b.z,
  }
}

spec fn gap_squared(a: Fine, b: Fine) -> Int {
  (a.x - b.x) * (a.x - b.x) + (a.y - b.y) * (a.y - b.y) + (a.z - b.z) * (a.z - b.z)
}

// A moment in a move, when the bead `mover` is `part / whole` of the way through its stride.
spec data Instant { before: Body, after: Body, mover: Int, part: Int, whole: Int }

spec fn is_in_a_move(now: Instant) -> Bool {
  is_a_move(now.before, now.after) and 0 <= now.part <= now.whole and now.whole > 0
}

spec fn progress(now: Instant, bead: Int) -> Int {
  if bead < now.mover { now.whole } else if bead == now.mover { now.part } else { 0 }
}

spec fn bead_at(now: Instant, bead: Bead) -> Fine {
  along(exact(now.before.beads[bead]), exact(now.after.beads[bead]), progress(now, bead), now.whole)
}

// This is in a unit that's `whole * whole` times as fine as a grain.
spec fn on_link(now: Instant, link: Bead, t: Int) -> Fine {
  require link < bead_count - 1

  along(bead_at(now, link), bead_at(now, link + 1), t, now.whole)
}

// Links that don't share a bead stay apart all through a move.
pub proof fn never_passes_through_itself(now: Instant, first: Bead, second: Bead, s: Int, t: Int) {
  require is_in_a_move(now), first + 2 <= second < bead_count - 1
  require 0 <= s <= now.whole, 0 <= t <= now.whole
  claim gap_squared(on_link(now, first, s), on_link(now, second, t))
    >= now.whole * now.whole * (now.whole * now.whole * gap_in_stride * gap_in_stride)

  (a, b) = (bead_at(now, first), bead_at(now, first + 1))
  (c, d) = (bead_at(now, second), bead_at(now, second + 1))

  // Both links are short.
  beads_keep_order(now, first, first + 1)
  beads_keep_order(now, second, second + 1)

  // Each pair of their ends is far apart, except perhaps for b and c.
  beads_keep_order(now, first, second)
  beads_keep_order(now, first, second + 1)
  beads_keep_order(now, first + 1, second + 1)
  links_are_apart(a, b, c, d, s, t, now.whole, now.whole * now.whole)
}

// Links that do share a bead never fold flat, so the rest of one never touches the rest of the
// other.
pub proof fn never_folds_flat(now: Instant, first: Bead, s: Int, t: Int) {
  require is_in_a_move(now), first + 2 < bead_count
  require 0 <= s < now.whole, 0 < t <= now.whole
  claim gap_squared(on_link(now, first, s), on_link(now, first + 1, t)) > 0

  (a, b, c) = (bead_at(now, first), bead_at(now, first + 1), bead_at(now, first + 2))
  beads_keep_order(now, first, first + 1)
  beads_keep_order(now, first + 1, first + 2)
  beads_keep_order(now, first, first + 2)
  corner_is_open(a, b, c, s, t, now.whole)
}

// Between strides, links with two or more others between them have much more room than that.
pub proof fn never_meets_itself(body: Body, first: Int, second: Int, s: Int, t: Int, whole: Int) {
  require 0 <= first, first + 3 <= second < bead_count - 1
  require 0 <= s <= whole, 0 <= t <= whole, whole > 0
  claim gap_squared(
    along(exact(body.beads[first]), exact(body.beads[first + 1]), s, whole),
    along(exact(body.beads[second]), exact(body.beads[second + 1]), t, whole),
  ) > whole * whole * narrowest_gap * narrowest_gap

  (a, b) = (exact(body.beads[first]), exact(body.beads[first + 1]))
  (c, d) = (exact(body.beads[second]), exact(body.beads[second + 1]))
  gap_is_at_least(
    a,
    b,
    c,
    d,
    s,
    t,
    whole,
    clearance * clearance,
    clearance * clearance,
    longest_link * longest_link,
  )
  sag_is_small(s, whole)
  sag_is_small(t, whole)
}

// How far a straight link can cut inside its ends is greatest at its middle.
proof fn sag_is_small(t: Int, whole: Int) { claim 4 * (t * (whole - t)) <= whole * whole }

// Only one bead of a pair is ever in mid-stride, and it's in order with the other at both ends.
proof fn beads_keep_order(now: Instant, a: Bead, b: Bead) {
  require is_in_a_move(now), a < b
  claim is_spaced(gap_squared(bead_at(now, a), bead_at(now, b)), b == a + 1, now.whole * now.whole)

  (a_was, a_is) = (exact(now.before.beads[a]), exact(now.after.beads[a]))
  (b_was, b_is) = (exact(now.before.beads[b]), exact(now.after.beads[b]))
  if b <= now.mover {
    stride_keeps_order(a_is, b_was, b_is, progress(now, b), now.whole, b == a + 1)
  } else {
    stride_keeps_order(b_was, a_was, a_is, progress(now, a), now.whole, b == a + 1)
  }
}

spec fn is_spaced(gap: Int, are_neighbors: Bool, scale: Int) -> Bool {
  if are_neighbors {
    gap <= scale * longest_link * longest_link
  } else {
    gap >= scale * clearance_in_stride * clearance_in_stride
  }
}

proof fn stride_keeps_order(
  still: Fine,
  from: Fine,
  to: Fine,
  t: Int,
  whole: Int,
  are_neighbors: Bool,
) {
  require 0 <= t <= whole, gap_squared(from, to) <= longest_stride * longest_stride
  require if are_neighbors {
    max(gap_squared(still, from), gap_squared(still, to)) <= longest_link * longest_link
  } else {
    min(gap_squared(still, from), gap_squared(still, to)) >= clearance * clearance
  }

  claim is_spaced(
    gap_squared(along(still, still, 0, whole), along(from, to, t, whole)),
    are_neighbors,
    whole * whole,
  )

  (start, end, stride) = (gap_squared(still, from), gap_squared(still, to), gap_squared(from, to))

  // This is Stewart's theorem.
  prove gap_squared(along(still, still, 0, whole), along(from, to, t, whole))
    == whole * (whole - t) * start + whole * t * end - t * (whole - t) * stride
  blend_is_spaced(start, end, stride, t, whole, are_neighbors)
}

// The arithmetic of `stride_keeps_order`, with each squared distance as a plain number.
proof fn blend_is_spaced(
  start: Int,
  end: Int,
  stride: Int,
  t: Int,
  whole: Int,
  are_neighbors: Bool,
) {
  require 0 <= t <= whole, 0 <= stride <= longest_stride * longest_stride
  require if are_neighbors {
    max(start, end) <= longest_link * longest_link
  } else {
    min(start, end) >= clearance * clearance
  }

  claim is_spaced(
    whole * (whole - t) * start + whole * t * end - t * (whole - t) * stride,
    are_neighbors,
    whole * whole,
  )

  sag_is_small(t, whole)
  weigh(t * (whole - t), stride, longest_stride * longest_stride)
  if not are_neighbors { weigh(whole * t, clearance * clearance, end) }
}

proof fn weigh(weight: Int, less: Int, more: Int) {
  require weight >= 0, less <= more
  claim weight * less <= weight * more
}

// The squared distance between points on the links ab and cd is a blend of those between their
// ends.
proof fn gap_is_a_blend(a: Fine, b: Fine, c: Fine, d: Fine, s: Int, t: Int, whole: Int) {
  claim gap_squared(along(a, b, s, whole), along(c, d, t, whole))
    == (whole - s) * (whole - t) * gap_squared(a, c)
      + (whole - s) * t * gap_squared(a, d)
      + s * (whole - t) * gap_squared(b, c)
      + s * t * gap_squared(b, d)
      - s * (whole - s) * gap_squared(a, b)
      - t * (whole - t) * gap_squared(c, d)
}

// b and c may be neighbors, so they have a bound of their own.
proof fn gap_is_at_least(
  a: Fine,
  b: Fine,
  c: Fine,
  d: Fine,
  s: Int,
  t: Int,
  whole: Int,
  far: Int,
  near: Int,
  link: Int,
) {
  require 0 <= s <= whole, 0 <= t <= whole, gap_squared(a, b) <= link, gap_squared(c, d) <= link
  require gap_squared(a, c) >= far,
    gap_squared(a, d) >= far,
    gap_squared(b, d) >= far,
    gap_squared(b, c) >= near
  claim gap_squared(along(a, b, s, whole), along(c, d, t, whole))
    >= (whole * whole - s * (whole - t)) * far
      + s * (whole - t) * near
      - (s * (whole - s) + t * (whole - t)) * link

  gap_is_a_blend(a, b, c, d, s, t, whole)
  weigh((whole - s) * (whole - t), far, gap_squared(a, c))
}

proof fn links_are_apart(
  a: Fine,
  b: Fine,
  c: Fine,
  d: Fine,
  s: Int,
  t: Int,
  whole: Int,
  scale: Int,
) {
  require 0 <= s <= whole, 0 <= t <= whole, scale >= 0
  require is_spaced(gap_squared(a, b), true, scale), is_spaced(gap_squared(c, d), true, scale)
  require is_spaced(gap_squared(a, c), false, scale), is_spaced(gap_squared(a, d), false, scale)
  require is_spaced(gap_squared(b, d), false, scale)
  claim gap_squared(along(a, b, s, whole), along(c, d, t, whole))
    >= whole * whole * (scale * gap_in_stride * gap_in_stride)

  far = scale * clearance_in_stride * clearance_in_stride
  near = scale * gap_in_stride * gap_in_stride
  link = scale * longest_link * longest_link

  // b is too near to a to be very near to c.
  triangle(a, b, c)
  gap_is_at_least(a, b, c, d, s, t, whole, far, near, link)
  blend_is_large(s, t, whole, far, near, link)
}

// This is the triangle inequality, weighted to be sharpest where ab is 17 units long and bc is 3.
proof fn triangle(a: Fine, b: Fine, c: Fine) {
  claim 51 * gap_squared(a, c) <= 60 * gap_squared(a, b) + 340 * gap_squared(b, c)

  (p, q) = (along(a, c, 17, 20), along(b, b, 0, 20))
  prove gap_squared(p, q)
    == 60 * gap_squared(a, b) + 340 * gap_squared(b, c) - 51 * gap_squared(a, c)
}

// The arithmetic of `links_are_apart`. The weight on `link` is never more than that on `far`.
proof fn blend_is_large(s: Int, t: Int, whole: Int, far: Int, near: Int, link: Int) {
  require 0 <= s <= whole, 0 <= t <= whole, 0 <= link <= far - near
  claim (whole * whole - s * (whole - t)) * far
      + s * (whole - t) * near
      - (s * (whole - s) + t * (whole - t)) * link
    >= whole * whole * near
}

// A corner whose ends are further apart than either side is long can't be folded flat.
proof fn corner_is_open(a: Fine, b: Fine, c: Fine, s: Int, t: Int, whole: Int) {
  require 0 <= s < whole, 0 < t <= whole
  require gap_squared(a, c) > gap_squared(a, b), gap_squared(a, c) > gap_squared(b, c)
  claim gap_squared(along(a, b, s, whole), along(b, c, t, whole)) > 0

  (ab, bc, ac, back) = (gap_squared(a, b), gap_squared(b, c), gap_squared(a, c), whole - s)
  prove gap_squared(along(a, b, s, whole), along(b, c, t, whole))
    == back * t * ac + (back - t) * (back * ab - t * bc)
  corner_blend_is_positive(ab, bc, ac, back, t)
}

proof fn corner_blend_is_positive(ab: Int, bc: Int, ac: Int, back: Int, t: Int) {
  require 0 <= ab < ac, 0 <= bc < ac, back > 0, t > 0
  claim back * t * ac + (back - t) * (back * ab - t * bc) > 0
}
