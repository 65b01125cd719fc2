// Reads the over and under crossings of a stretch of the body, as the visitor sees them.
import ./point { Point }

// A place where the body lies across itself. `earlier` and `later` say how far along the body its
// two strands are, in beads.
pub data Crossing { earlier: F64, later: F64, earlier_is_over: Bool }

// Someone who traces the body from the tail passes each crossing twice, once over and once under.
// Crossings are numbered from 1, in the order in which they're first met.
pub type Pass = over(Int) | under(Int)

// The crossings among the beads `from..to`, in the order in which they're first met.
pub fn find(beads: [Point], from: Int, to: Size) -> List<Crossing> {
  // It lists each pair of links in the stretch that cross, and nothing else.
  claim every first in max(from, 0)..min(to, beads.size) - 1 {
    every second in first + 2..min(to, beads.size) - 1 {
      if crossing_of(beads, first, second) is some(crossing) {
        any listed in result { identical(listed, crossing) }
      }
    }
  }

  claim every listed in result {
    any first in max(from, 0)..min(to, beads.size) - 1 {
      any second in first + 2..min(to, beads.size) - 1 {
        identical(crossing_of(beads, first, second), some(listed))
      }
    }
  }

  var found = List<Crossing>()
  for first in max(from, 0)..min(to, beads.size) - 1 {
    for second in first + 2..min(to, beads.size) - 1 {
      if crossing_of(beads, first, second) is some(crossing) { found.push(crossing) }
    }
  }

  found.sort_with((a, b) => a.earlier < b.earlier)
  found
}

// The list of overs and unders along the beads `from..to`.
pub fn passes(beads: [Point], from: Int, to: Size) -> List<Pass> {
  claim never panics
  claim terminates
  claim result.size == 2 * find(beads, from, to).size

  var met = List<(F64, Pass)>()
  for index, crossing in find(beads, from, to) {
    (over, under) = (Pass.over(index + 1), Pass.under(index + 1))
    met.push((crossing.earlier, if crossing.earlier_is_over { over } else { under }))
    met.push((crossing.later, if crossing.earlier_is_over { under } else { over }))
  }

  met.sort_with((a, b) => a.0 < b.0)
  met.map(((_, pass)) => pass)
}

// Where the links that start at these two beads cross, if they do.
fn crossing_of(beads: [Point], first: Int, second: Int) -> Crossing? {
  require 0 <= first < beads.size - 1, 0 <= second < beads.size - 1
  spec meeting = meeting_of(beads[first], beads[first + 1], beads[second], beads[second + 1])

  // Links that cut right through each other in the picture are found, and ones that miss are not.
  claim if 0 < meeting.first < meeting.whole and 0 < meeting.second < meeting.whole {
    result is not none
  }

  claim if result is not none {
    meeting.whole > 0
      and 0 <= meeting.first <= meeting.whole
      and 0 <= meeting.second <= meeting.whole
  }

  (a, b, c, d) = (beads[first], beads[first + 1], beads[second], beads[second + 1])

  // Strands that lie on the sand are at exactly the same height. So that every tie is settled the
  // same way, the later link counts as a hair lower, and a far smaller hair to the right.
  first_share = try share_before_line(a, b, c, d, runs_right(d, c))
  second_share = try share_before_line(c, d, a, b, runs_right(a, b))
  Crossing {
    earlier: F64(first) + first_share,
    later: F64(second) + second_share,
    earlier_is_over: depth_at(a, b, first_share) > depth_at(c, d, second_share),
  }
}

// In the picture, the line from a to b meets the line from c to d after `first / whole` of the one
// and `second / whole` of the other. `whole` is 0 if they're parallel.
spec data Meeting { first: Int, second: Int, whole: Int }

spec fn meeting_of(a: Point, b: Point, c: Point, d: Point) -> Meeting {
  claim result.whole * a.x + result.first * (b.x - a.x)
    == result.whole * c.x + result.second * (d.x - c.x)
  claim result.whole * a.y + result.first * (b.y - a.y)
    == result.whole * c.y + result.second * (d.y - c.y)

  first = (c.x - a.x) * (d.y - c.y) - (c.y - a.y) * (d.x - c.x)
  second = (c.x - a.x) * (b.y - a.y) - (c.y - a.y) * (b.x - a.x)
  whole = (b.x - a.x) * (d.y - c.y) - (b.y - a.y) * (d.x - c.x)
  if whole < 0 {
    Meeting { first: -first, second: -second, whole: -whole }
  } else {
    Meeting { first, second, whole }
  }
}

// How much of the way from a to b comes before the line through c and d, if it gets there at all.
// A bead that's exactly on the line counts as on one side, so that only one of its links crosses.
fn share_before_line(a: Point, b: Point, c: Point, d: Point, is_tie_positive: Bool) -> F64? {
  (start, end) = (offset_from_line(a, c, d), offset_from_line(b, c, d))
  least = if is_tie_positive { 0 } else { 1 }
  if (start >= least) == (end >= least) { return none }
  F64(start) / F64(start - end)
}

// Straight up counts as to the right.
fn runs_right(from: Point, to: Point) -> Bool {
  to.x > from.x or (to.x == from.x and to.y < from.y)
}

fn offset_from_line(p: Point, c: Point, d: Point) -> Int {
  (d.x - c.x) * (p.y - c.y) - (d.y - c.y) * (p.x - c.x)
}

fn depth_at(a: Point, b: Point, share: F64) -> F64 { F64(a.z) + F64(b.z - a.z) * share }
