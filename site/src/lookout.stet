// Keeps watch for a tangle, which is a knot in the body that the hagfish didn't tie. It takes half
// a second to change its mind, so that a brief snag doesn't make the placard flicker.

// These are in ticks. Reading the whole body is slow, so it looks about once a frame.
const half_second = 180
const look_interval = 6

pub type Lookout { pub readonly sees_tangle: Bool = false, ticks_since_sure: Int = 0 }
  claim 0 <= @ticks_since_sure < half_second

pub fn Lookout.new() -> Lookout { Lookout {} }

// This is for a tick in which the hagfish has no knot of its own.
pub fn Lookout.after_tick(self, is_tied: fn() -> Bool) -> Lookout {
  ticks = @ticks_since_sure + 1
  if ticks % look_interval == 0 and is_tied() == @sees_tangle {
    Lookout { sees_tangle: @sees_tangle }
  } else if ticks == half_second {
    Lookout { sees_tangle: not @sees_tangle }
  } else {
    Lookout { ..self, ticks_since_sure: ticks }
  }
}

spec fn after_ticks(lookout: Lookout, is_tied: Bool, ticks: Int) -> Lookout {
  if ticks <= 0 {
    lookout
  } else {
    after_ticks(lookout.after_tick(() => is_tied), is_tied, ticks - 1)
  }
}

// Whatever came before, once the body has stayed tied or untied for half a second, it sees that.
pub proof fn catches_up(lookout: Lookout, is_tied: Bool, ticks: Int) {
  claim if ticks >= half_second - lookout.ticks_since_sure or lookout.sees_tangle == is_tied {
    after_ticks(lookout, is_tied, ticks).sees_tangle == is_tied
  }

  if ticks > 0 {
    catches_up(lookout.after_tick(() => is_tied), is_tied, ticks - 1)
  }
}
