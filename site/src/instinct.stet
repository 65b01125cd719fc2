// What the hagfish decides to do, and when.
import ./body { Bead, bead_count }
import ./hagfish { Hagfish, Hand, Way, hand_count }
import ./knots { Kind, Knot }
import ./muscles
import ./physics { tick }
import ./vector { Vector }

// It puts up with being held for this many seconds, which is time enough to carry it somewhere.
const patience = 1.5

// These are in beads a second.
const sliding_speed = 15.0
const levering_speed = 12.0
const squirming_speed = 12.0

// A knot that has been stuck for this many seconds is sent back the way it came.
const stubbornness = 1.5

pub type Activity =
  | resting
  | startled
  | squirming
  | tying
  | sliding
  | levering
  | slipping_off
  | backing_off

pub type Instinct {
  held_for: F64 = 0.0,
  // The part of a bead by which it has squirmed, and which the rules haven't yet heard about.
  squirmed: F64 = 0.0,
  knots_started: Int = 0,
  // Where the knot starts, to a fraction of a bead.
  phase: F64 = 0.0,
  way: Way = :headward,
  stuck_for: F64 = 0.0,
  levered_for: F64 = 0.0,
}

pub fn Instinct.new() -> Instinct { Instinct {} }

pub fn Instinct.activity(self, fish: Hagfish) -> Activity {
  if fish.knot is some(knot) {
    if @way == :tailward { return :backing_off }
    if fish.grips.any(grip => grip is some(bead) and bead == knot.end()) { return :levering }
    if knot.start < 0 { return :tying }
    return if knot.end() < bead_count { :sliding } else { :slipping_off }
  }

  if not fish.is_held() { return :resting }
  if @held_for < patience { :startled } else { :squirming }
}

pub fn Instinct.act(edit self, edit fish: Hagfish) {
  @held_for = if fish.is_held() and fish.knot is none { @held_for + tick } else { 0.0 }
  if fish.knot is some(knot) {
    @work_knot(edit fish, knot)
  } else if @held_for >= patience and not @start_knot(edit fish) {
    @squirm(edit fish)
  }
}

// It takes turns between its two knots, when there's room for the longer one.
fn Instinct.start_knot(edit self, edit fish: Hagfish) -> Bool {
  has_started =
    (@knots_started % 2 == 1 and fish.start_knot(:figure_eight)) or fish.start_knot(:overhand)
  if not has_started { return false }
  knot = fish.knot else panic("a knot has just been started")
  self = Instinct { knots_started: @knots_started + 1, phase: F64(knot.start) - 0.5 }
  true
}

// With too little tail to tie, it backs through the hand until it has enough.
fn Instinct.squirm(edit self, edit fish: Hagfish) {
  @squirmed += squirming_speed * tick
  if @squirmed < 1.0 { return }
  @squirmed = 0.0
  rearmost = fish.free_tail()
  for hand in 0..hand_count {
    if fish.grips[hand] == rearmost { fish.slip_through(hand) }
  }
}

fn Instinct.work_knot(edit self, edit fish: Hagfish, knot: Knot) {
  // The knot stops dead against a hand, and then gathers speed as the skin starts to slip.
  is_levering = @activity(fish) == :levering
  @levered_for = if is_levering { @levered_for + tick } else { 0.0 }
  speed = if is_levering {
    levering_speed * min(0.1 + @levered_for.powi(2), 1.0)
  } else {
    sliding_speed
  }

  step = F64(@way.step)
  @phase += step * speed * tick
  if (@phase - F64(knot.start)) * step < 0.5 { return }
  if fish.slide_knot(@way) {
    @stuck_for = 0.0
    return
  }

  @phase = F64(knot.start) + 0.5 * step
  @stuck_for += tick
  if @stuck_for > stubbornness {
    @way = if @way == :headward { :tailward } else { :headward }
    @stuck_for = 0.0
  }
}

// Where a hand that holds this bead is on the body. The rules move it a bead at a time, and this
// fills in between. A knot that's levering is pressed right up against the fingers.
pub fn Instinct.spot_held(self, fish: Hagfish, bead: Bead) -> F64 {
  if fish.knot is some(knot) and knot.end() == bead { return @phase + F64(knot.kind.size) - 0.8 }
  if fish.knot is none and bead == fish.free_tail() { F64(bead) + @squirmed } else { F64(bead) }
}

pub fn Instinct.flex(self, edit places: [Vector], knot: Knot?, activity: Activity, seconds: F64) {
  if knot is some(held) {
    // A knot that's jammed is loosened, which lets the body find its own shape again.
    strength = if @stuck_for > 0.5 * stubbornness { 0.02 } else { 1.0 }
    muscles.hold_knot(edit places, held.kind, @phase, strength)
    muscles.tread_water(edit places, 0.85)
    muscles.undulate(edit places, seconds, 0.3)
  } else if activity == :squirming {
    muscles.tread_water(edit places, 0.7)
    muscles.undulate(edit places, seconds, 1.0)
  } else if activity == :startled {
    muscles.undulate(edit places, seconds, 0.4 * @held_for / patience)
  }
}
