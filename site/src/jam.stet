// How far a jam has gone, from when a knot first sticks until the hagfish has got over it.
import ./hagfish { Way }
import ./physics { tick }

// A knot that has been stuck for this many seconds is sent back the way it came.
const stubbornness = 1.5

// What jams a knot when no hand is on it is its own body, so it then straightens out for this many
// seconds, even if it isn't really tied.
const straightening_time = 4.0

pub type Stage =
  // A knot goes toward the head.
  | clear
  // The knot stuck on its way to the head, and is being backed off the tail.
  | one_way
  // It stuck on the way back too, and each way is tried in turn.
  | both_ways(trying: Way)
  // The knot has left by the tail. Unless it's let go first, the hagfish has to shift along in the
  // hand before its next knot.
  | backed_off(must_shift: Bool, straightening_left: F64)

// `stuck_for` is the seconds since the knot last slid or was turned back.
pub type Jam { pub readonly stage: Stage = :clear, stuck_for: F64 = 0.0 }

pub fn Jam.new() -> Jam { Jam {} }

// The way that the knot is being sent.
pub fn Jam.way(self) -> Way {
  match @stage {
    :clear | :backed_off(_, _) => :headward
    :one_way => :tailward
    :both_ways(trying) => trying
  }
}

// Whether the knot has been stuck for half of the time that would have it turned back.
pub fn Jam.is_sticking(self) -> Bool { @stuck_for > 0.5 * stubbornness }

pub fn Jam.needs_shifting(self) -> Bool { @stage is :backed_off(must_shift, _) and must_shift }

pub fn Jam.needs_straightening(self) -> Bool { @stage is :backed_off(_, left) and left > 0.0 }

// This is for a tick in which the knot was due to slide, and couldn't.
pub fn Jam.note_stuck(edit self) {
  @stuck_for += tick
  if @stuck_for <= stubbornness { return }
  @stuck_for = 0.0
  @stage = match @stage {
    :clear | :backed_off(_, _) => :one_way
    :one_way | :both_ways(:tailward) => :both_ways(:headward)
    :both_ways(:headward) => :both_ways(:tailward)
  }
}

pub fn Jam.note_slide(edit self) { @stuck_for = 0.0 }

// A knot that leaves by the head is the end of any jam.
pub fn Jam.note_knot_off(edit self, is_held: Bool) {
  @stage = match @way() {
    :headward => :clear
    :tailward => :backed_off(true, if is_held { 0.0 } else { straightening_time })
  }
}

// This is for a tick in which there's no knot.
pub fn Jam.wear_off(edit self, is_held: Bool) {
  :backed_off(must_shift, left) = @stage else return
  @stage = :backed_off(must_shift and is_held, max(left - tick, 0.0))
}
