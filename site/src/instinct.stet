// What the hagfish decides to do, and when.
import ./body { Bead, bead_count }
import ./hagfish { Hagfish, Hand, Way, hand_count }
import ./jam { Jam }
import ./knots { Kind, Knot }
import ./muscles
import ./physics { Gait, tick }
import ./tank { Tank }
import ./vector { Vector }

// It puts up with being held for this many seconds. Time passes more slowly while it's being
// carried, so that there's a chance to drape it somewhere.
const patience = 1.5

// Left alone, it swims for a while and then lies still for a while. These are in seconds.
const swim_time = 8.0
const rest_time = 16.0

// If it's still slimy after lying for this many seconds, it ties a knot just to wipe itself.
const fussiness = 6.0

// These are in beads a second.
const sliding_speed = 15.0
const levering_speed = 12.0
const squirming_speed = 12.0

// A new knot in the same place would only jam again, so it first squirms for this many seconds.
const shifting_time = 1.5

pub type Activity =
  | resting
  | swimming
  | startled
  | squirming
  | shifting
  | tying
  | sliding
  | levering
  | slipping_off
  | backing_off
  | giving_up
  | wriggling_out
  | loosening
  | untangling

pub fn Activity.gait(self) -> Gait {
  if self is :loosening | :untangling { :slithering } else { :ordinary }
}

pub type Instinct {
  held_for: F64 = 0.0,
  // How far it is through its round of swimming and resting.
  alone_for: F64 = 0.0,
  is_swimming_right: Bool = true,
  // The part of a bead by which it has squirmed, and which the rules haven't yet heard about.
  squirmed: F64 = 0.0,
  last_kind: Kind? = none,
  // Where the knot starts, to a fraction of a bead.
  pub readonly phase: F64 = 0.0,
  levered_for: F64 = 0.0,
  jam: Jam = Jam(),
}

pub fn Instinct.new() -> Instinct { Instinct {} }

pub fn Instinct.activity(self, fish: Hagfish, is_tangled: Bool) -> Activity {
  // Only a knot that's wholly tied is ever said to be levering.
  claim if result == :levering { fish.has_whole_knot() }
  claim (result == :giving_up) == (fish.knot is some(knot) and knot.is_given_up)

  // Left alone, it never just lies in a tangle.
  claim if is_tangled and fish.knot is none and not fish.is_held() { result == :untangling }

  if fish.knot is some(knot) { return @activity_with_knot(fish, knot) }
  if not fish.is_held() {
    if is_tangled or @jam.needs_straightening() { return :untangling }
    return if @alone_for < swim_time { :swimming } else { :resting }
  }

  if @held_for < patience { return :startled }
  if @is_shifting() { :shifting } else { :squirming }
}

fn Instinct.activity_with_knot(self, fish: Hagfish, knot: Knot) -> Activity {
  if knot.is_given_up { return :giving_up }
  if @jam.stage is :both_ways(_) and knot.is_whole() {
    return if fish.is_held() { :wriggling_out } else { :loosening }
  }

  if @jam.way() == :tailward { return :backing_off }
  if knot.is_half_tied() { return :tying }
  if fish.grips.any(grip => grip is some(bead) and bead == knot.end()) { return :levering }
  if knot.end() < bead_count { :sliding } else { :slipping_off }
}

fn Instinct.is_shifting(self) -> Bool {
  @jam.needs_shifting() and @held_for < patience + shifting_time
}

pub fn Instinct.act(
  edit self,
  edit fish: Hagfish,
  is_carried: Bool,
  chosen_kind: Kind?,
  is_tangled: Bool,
) {
  // By its own efforts, it moves only a hand that its knot reaches, or else the rearmost by a bead.
  // With a knot, it does that only if the knot has jammed both ways, and then away from the knot.
  spec is_wriggling_out = old @activity(fish, is_tangled) == :wriggling_out
  claim every hand in 0..hand_count {
    fish.grips[hand] == (old fish.grips)[hand]
      or ((old fish.grips)[hand] is some(bead) and match fish.knot {
        some(knot) if is_wriggling_out => bead == old fish.free_tail()
          and fish.grips[hand] == Bead.of(if bead < knot.start { bead - 1 } else { bead + 1 })
        some(knot) => old fish.knot is not none and knot.covers(bead)
        none => bead == old fish.free_tail() and fish.grips[hand] == Bead.of(bead + 1)
      })
  }

  was_held = fish.is_held()
  @keep_time(fish, is_carried, is_tangled)
  if fish.knot is some(knot) { @act_with_knot(edit fish, knot) }

  // This may be in the very tick in which a knot has gone.
  if fish.knot is none { @act_without_knot(edit fish, chosen_kind, is_tangled) }

  // It swims off after an escape, but stays where it's put if it's let go.
  if was_held {
    @alone_for = if fish.is_held() { swim_time } else { 0.0 }
  }
}

fn Instinct.keep_time(edit self, fish: Hagfish, is_carried: Bool, is_tangled: Bool) {
  if not fish.is_held() { @held_for = 0.0 }
  if fish.knot is not none { return }
  @jam.wear_off(fish.is_held())
  if fish.is_held() {
    @held_for += if is_carried { 0.4 * tick } else { tick }
  } else if @activity(fish, is_tangled) != :untangling {
    @alone_for = (@alone_for + tick).floor_mod(swim_time + rest_time)
  }
}

fn Instinct.act_with_knot(edit self, edit fish: Hagfish, knot: Knot) {
  match @activity_with_knot(fish, knot) {
    :wriggling_out => @squirm(edit fish)
    :giving_up => @work_knot(edit fish, knot, :tailward, is_levering: false)
    activity => @work_knot(edit fish, knot, @jam.way(), is_levering: activity == :levering)
  }
}

fn Instinct.act_without_knot(edit self, edit fish: Hagfish, chosen_kind: Kind?, is_tangled: Bool) {
  if @held_for >= patience {
    if @is_shifting() or not @start_knot(edit fish, chosen_kind) { @squirm(edit fish) }
  } else if @wants_wiping(fish, is_tangled) {
    _ = @start_knot(edit fish, chosen_kind)
  }
}

fn Instinct.wants_wiping(self, fish: Hagfish, is_tangled: Bool) -> Bool {
  @activity(fish, is_tangled) != :untangling
    and @alone_for > swim_time + fussiness
    and fish.is_slimy()
}

// With none chosen, it ties a figure-eight after an overhand knot, if there's room for one.
fn Instinct.start_knot(edit self, edit fish: Hagfish, chosen_kind: Kind?) -> Bool {
  spec is_eights_turn =
    old @last_kind == :overhand and old fish.free_tail() >= Kind.figure_eight.size
  spec due = chosen_kind else if is_eights_turn { Kind.figure_eight } else { Kind.overhand }
  claim result == (old fish.knot is none and old fish.free_tail() >= due.size)
  claim if result { fish.knot?.kind == due and @last_kind == due }

  has_started = if chosen_kind is some(kind) {
    fish.start_knot(kind)
  } else {
    (@last_kind == :overhand and fish.start_knot(:figure_eight)) or fish.start_knot(:overhand)
  }

  if not has_started { return false }
  knot = fish.knot else panic("a knot has just been started")
  @last_kind = knot.kind
  @phase = F64(knot.start) - 0.5

  // A new knot starts with no jam and no effort behind it, whatever became of the last.
  @jam = Jam()
  (@squirmed, @levered_for) = (0.0, 0.0)

  // Unless it escapes, it rests afterward. Its next swim sets out to the right.
  (@alone_for, @is_swimming_right) = (swim_time, true)
  true
}

// With too little tail to tie, or after a jam, it backs through the hand. A knot can't go through
// the fingers, so it leaves a hand that's behind one by the tail.
fn Instinct.squirm(edit self, edit fish: Hagfish) {
  @squirmed += squirming_speed * tick
  if @squirmed < 1.0 { return }
  @squirmed = 0.0
  rearmost = fish.free_tail()
  is_behind_knot = fish.knot is some(knot) and rearmost < knot.start
  for hand in 0..hand_count {
    if fish.grips[hand] != rearmost { continue }
    if is_behind_knot { fish.slip_grip_tailward(hand) } else { fish.slip_grip_headward(hand) }
  }
}

// The knot's phase glides on, and once that's half a bead ahead, the rules are asked to slide it.
fn Instinct.work_knot(edit self, edit fish: Hagfish, knot: Knot, way: Way, is_levering: Bool) {
  @levered_for = if is_levering { @levered_for + tick } else { 0.0 }
  speed = if is_levering { levering_speed_after(@levered_for) } else { sliding_speed }
  step = F64(way.step)
  @phase += step * speed * tick
  if (@phase - F64(knot.start)) * step < 0.5 { return }
  if fish.slide_knot(way) {
    @jam.note_slide()
    if fish.knot is none { @finish_knot(knot, fish.is_held()) }
  } else {
    @phase = F64(knot.start) + 0.5 * step
    @jam.note_stuck()
  }
}

// The knot stops dead against a hand, and then gathers speed as the skin starts to slip.
fn levering_speed_after(seconds: F64) -> F64 { levering_speed * min(0.1 + seconds.powi(2), 1.0) }

// It takes a breather after a knot. If it had to give that one up, it tries afresh at once.
fn Instinct.finish_knot(edit self, knot: Knot, is_held: Bool) {
  if knot.is_given_up {
    @jam = Jam()
  } else {
    @held_for = 0.0
    @jam.note_knot_off(is_held)
  }
}

// Where a hand that holds this bead is on the body. The rules move it a bead at a time, and this
// fills in between. A knot that's levering is pressed right up against the fingers.
pub fn Instinct.spot_held(self, fish: Hagfish, bead: Bead) -> F64 {
  if fish.knot is some(knot) {
    is_against_knot = knot.is_whole() and knot.end() == bead
    if is_against_knot and @activity_with_knot(fish, knot) != :wriggling_out {
      return @phase + F64(knot.kind.size) - 0.8
    }
  }

  if fish.knot is none and bead == fish.free_tail() { F64(bead) + @squirmed } else { F64(bead) }
}

// It swims from side to side, and turns before it gets to the glass.
pub fn Instinct.steer(edit self, head: Vector, tank: Tank) {
  if head.x.abs() > 0.39 * tank.width { @is_swimming_right = head.x < 0.0 }
}

fn Instinct.goal(self, tank: Tank) -> Vector {
  (side, height) = if @is_swimming_right { (0.47, 0.6) } else { (-0.47, 0.85) }
  Vector { x: side * tank.width, y: -height * tank.depth }
}

pub fn Instinct.flex(
  self,
  edit places: [Vector],
  knot: Knot?,
  activity: Activity,
  tank: Tank,
  seconds: F64,
) {
  if knot is some(held) {
    // Slackening a knot that won't slide lets the body find its own shape again.
    is_slack = @jam.is_sticking() or activity == :wriggling_out
    strength = if is_slack { 0.02 } else { 1.0 }
    muscles.hold_knot(edit places, held.kind, @phase, strength)
  }

  // The share of its weight that it holds up, and how hard it thrashes.
  (lift, vigor) = match activity {
    :resting => (0.0, 0.0)
    :swimming => (@swimming_vigor(), 0.8 * @swimming_vigor())
    :startled => (0.0, 0.4 * @held_for / patience)
    :squirming | :shifting | :wriggling_out => (0.7, 1.0)
    :loosening | :untangling => (1.0, 0.5)
    :tying | :sliding | :levering | :slipping_off | :backing_off | :giving_up => (0.85, 0.3)
  }

  muscles.tread_water(edit places, lift)
  muscles.undulate(edit places, seconds, vigor)
  if activity == :swimming { muscles.swim(edit places, @goal(tank), @swimming_vigor()) }
  if activity == :untangling { muscles.swim(edit places, @goal(tank), 1.5) }
  if activity == :resting { muscles.sniff(edit places, seconds) }
}

// It tires toward the end of a swim, and so settles gently.
fn Instinct.swimming_vigor(self) -> F64 { min((swim_time - @alone_for) / 1.5, 1.0) }
