// The live aquarium, the struggle that's remembered, and the replay of it if one is being watched.
import ./aquarium { Aquarium }
import ./knots { Kind }
import ./physics { ticks_per_second }
import ./struggle { Playhead, Struggle }
import ./tank { Tank }

pub table Pace | rate: F64 {
  paused       | 0.0
  slow         | 0.25
  normal       | 1.0
}

pub type Direction = back | on

// `spare_ticks` is time that has passed, but is too short for a tick.
data Replay { playhead: Playhead, pace: Pace, spare_ticks: F64 = 0.0 }

pub type Visit {
  pub readonly aquarium: Aquarium,
  live_pace: Pace,
  pub readonly remembered: Struggle? = none,
  // A struggle that has begun, and will be the remembered one if it gets as far as a knot.
  knotless: Struggle? = none,
  replay: Replay? = none,
}
  // During a replay, nothing changes the live tank, its pace or what's remembered, short of
  // replacing the animal.
  claim every pub method except [carry_on, start_over] {
    if old @replay is not none { differ_only_in_replay(old self, self) }
  }
  // The choice of knot is a setting, which even Start over and Carry on leave as it is.
  claim every pub method except [choose_knot, handle] {
    @aquarium.chosen_kind == old @aquarium.chosen_kind
  }
  // Once there's something to watch, only Start over leaves nothing.
  claim every method except [start_over] { old @remembered is none or @remembered is not none }

spec fn differ_only_in_replay(before: Visit, after: Visit) -> Bool {
  identical(after, Visit { ..before, replay: after.replay })
}

pub fn Visit.new(tank: Tank, pace: Pace) -> Visit {
  Visit { aquarium: Aquarium(tank), live_pace: pace }
}

pub fn Visit.is_replaying(self) -> Bool { @replay is not none }

// What the page shows, which is a moment of the replay or else the live aquarium.
pub fn Visit.shown(self) -> read Aquarium {
  if @replay is some(replay) { replay.playhead.moment } else { @aquarium }
}

pub fn Visit.pace(self) -> Pace { @replay?.pace else @live_pace }

pub fn Visit.toggle_pace(edit self, pace: Pace) {
  next = if @pace() == pace { Pace.normal } else { pace }
  if edit @replay is some(replay) { replay.pace = next } else { @live_pace = next }
}

// Taking hold ends a pause.
pub fn Visit.resume(edit self) {
  if @replay is none and @live_pace == :paused { @live_pace = :normal }
}

pub fn Visit.start_over(edit self, tank: Tank) {
  claim @remembered is none and @knotless is none and @replay is none

  chosen_kind = copy @aquarium.chosen_kind
  self = Visit(tank, @live_pace)
  @choose_knot(chosen_kind)
}

pub fn Visit.refit(edit self, tank: Tank) {
  claim identical(@remembered, old @remembered)

  if @replay is none { @aquarium.refit(tank) }
}

// All that the visitor does to the aquarium goes through here, and does nothing during a replay.
pub fn Visit.handle(edit self, act: fn(edit Aquarium)) {
  if @replay is not none { return }
  act(edit @aquarium)
  if edit running_struggle(edit self) is some(struggle) {
    struggle.note_handling(@aquarium)
  } else if @aquarium.fish.is_held() {
    @knotless = Struggle(@aquarium)
  }

  @judge_knotless()
}

pub fn Visit.choose_knot(edit self, kind: Kind?) {
  claim if @replay is none { @aquarium.chosen_kind == kind }

  // It doesn't take hold, move a hand, let go, touch a knot or end a pause.
  claim identical(@aquarium.fish, old @aquarium.fish)
    and identical(@aquarium.gloves, old @aquarium.gloves)
  claim @pace() == old @pace()

  @handle((edit aquarium) => aquarium.choose_knot(kind))
}

// Lets this much real time pass, in the replay or else in the live tank.
pub fn Visit.advance(edit self, seconds: F64) {
  if @pace() == :paused { return }
  tank_seconds = seconds * @pace().rate
  if @replay is not none {
    @play_on(tank_seconds)
  } else if edit running_struggle(edit self) is some(struggle) {
    struggle.advance(edit @aquarium, tank_seconds)
    @judge_knotless()
  } else {
    @aquarium.advance(tank_seconds)
  }
}

// The struggle that's being recorded now, if one is. It isn't a method, since a claim about every
// method can't cover one that lends a place. Those claims cover its callers.
fn running_struggle(visit: Visit) -> edit Struggle? {
  if visit.knotless is not none { return visit.knotless }
  if visit.remembered?.is_over() == false { visit.remembered } else { none }
}

fn Visit.judge_knotless(edit self) {
  if @aquarium.fish.knot is not none and @knotless is not none { @remembered = @knotless.take() }
  if @knotless?.is_over() == true { @knotless = none }
}

// Plays the remembered struggle from its start, in slow motion if that's on.
pub fn Visit.watch_again(edit self) {
  claim differ_only_in_replay(old self, self)
  claim if @remembered is not none { @replay is not none and @pace() != :paused }

  struggle = @remembered else return
  @replay = Replay {
    playhead: struggle.playhead_at_start(),
    pace: if @pace() == :slow { :slow } else { :normal },
  }
}

fn Visit.play_on(edit self, seconds: F64) {
  struggle = @remembered else return
  edit replay = @replay else return
  due = replay.spare_ticks + seconds * F64(ticks_per_second)
  replay.spare_ticks = due - due.floor()
  ticks = due.floor().to_int_clamped(0, struggle.last_tick() - replay.playhead.moment.ticks)
  if ticks > 0 {
    struggle.wind(edit replay.playhead, replay.playhead.moment.ticks + ticks)
  }
}

// Pauses the replay at this tick, or at the nearer end if it's beyond one.
pub fn Visit.wind_to(edit self, tick: Int) {
  claim if @replay is not none and @remembered is not none { @pace() == :paused }

  struggle = @remembered else return
  edit replay = @replay else return
  struggle.wind(edit replay.playhead, tick.clamp(struggle.first_tick, struggle.last_tick()))
  replay.pace = :paused
}

// Pauses the replay at the nearest mark that way, or else at that end.
pub fn Visit.jump(edit self, direction: Direction) {
  struggle = @remembered else return
  now = @shown().ticks
  @wind_to(match direction {
    :back => struggle.marks().last_where(mark => mark < now) else struggle.first_tick
    :on => struggle.marks().first_where(mark => mark > now) else struggle.last_tick()
  })
}

pub fn Visit.back_to_tank(edit self) {
  claim identical(@shown(), old @aquarium) and @pace() == old @live_pace

  @replay = none
}

// Makes the moment shown the live one, paused, with the score and the choice of knot as they are
// now.
pub fn Visit.carry_on(edit self) {
  claim @aquarium.escapes == old @aquarium.escapes
  claim if old @replay is some(replay) {
    identical(@aquarium, replay.playhead.moment.revived(@aquarium.escapes, @aquarium.chosen_kind))
      and identical(@aquarium.fish, replay.playhead.moment.fish)
      and @replay is none
      and @pace() == :paused
      and (if @remembered is some(struggle) { identical(struggle.latest, @aquarium) })
  }

  replay = @replay.take() else return
  @aquarium = replay.playhead.moment.revived(@aquarium.escapes, @aquarium.chosen_kind)
  @live_pace = :paused
  @knotless = none
  if edit @remembered is some(struggle) { struggle.go_on_from(@aquarium) }
}
