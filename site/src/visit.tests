import random
import ./body { Bead }
import ./commentary
import ./gestures { Gestures }
import ./helpers { are_alike, frame, hauled_over_the_rocks, headline_of, laptop, meddle }

const head = 74
const tail = 8

fn new_visit() -> Visit { Visit(laptop().tank, :normal) }

// As the buttons do it.
fn hold(edit visit: Visit, bead: Bead) {
  var gestures = Gestures()
  visit.handle((edit aquarium) => gestures.hold(edit aquarium, bead))
  visit.resume()
}

fn let_go(edit visit: Visit) {
  for hand in 0..2 { visit.handle((edit aquarium) => aquarium.release(hand)) }
}

fn wait(edit visit: Visit, seconds: F64) {
  for _ in 0..(seconds / frame).round().to_int_clamped() { visit.advance(frame) }
}

fn headline(visit: Visit) -> Text { headline_of(visit.shown()) }

fn wait_for(edit visit: Visit, words: Str) {
  for _ in 0..600 {
    if headline(visit) == words { return }
    visit.advance(frame)
  }

  expect headline(visit) == words
}

fn escaped() -> Visit {
  var visit = new_visit()
  hold(edit visit, head)
  wait(edit visit, 15.0)
  visit
}

// The first and last ticks of what's remembered.
fn span(visit: Visit) -> (Int, Int)? {
  struggle = try visit.remembered
  (struggle.first_tick, struggle.last_tick())
}

// The headlines that Next goes through, from the start of the replay until it gets no further.
fn story(visit: Visit) -> List<Text> {
  var watching = copy visit
  watching.watch_again()
  var told: List<Text> = [headline(watching)]
  loop {
    before = watching.shown().ticks
    watching.jump(:on)
    if watching.shown().ticks == before { return told }
    told.push(headline(watching))
  }
}

const plain_escape: List<Text> = [
  "Slime first", "Tying an overhand knot", "Sliding the knot along", "Levering itself free",
  "Slipping the knot off", "It got away",
]

test "there's nothing to watch until a struggle has had a knot" {
  var visit = new_visit()
  hold(edit visit, head)
  wait(edit visit, 1.0)
  visit.watch_again()
  expect not visit.is_replaying()
  wait_for(edit visit, "Tying an overhand knot")
  expect span(visit) == (0, visit.aquarium.ticks)
}

test "Next and Previous go through an escape a headline at a time, and stop at its ends" {
  var visit = escaped()
  expect story(visit) == plain_escape
  visit.watch_again()
  visit.wind_to(1_000_000)
  for words in plain_escape[..5].reversed() + ["Slime first"] {
    visit.jump(:back)
    expect headline(visit) == words and visit.pace() == :paused
    if words is "Sliding the knot along" | "Levering itself free" {
      expect commentary.knot_passes(visit.shown()) == Kind.overhand.passes()
    }
  }

  expect visit.shown().ticks == 0
}

test "a replay keeps the tank's time, or a quarter of it, and stops at its end" {
  var visit = escaped()
  visit.watch_again()
  wait(edit visit, 2.0)
  expect 719 <= visit.shown().ticks <= 720
  visit.toggle_pace(:slow)
  wait(edit visit, 2.0)
  visit.toggle_pace(:paused)
  wait(edit visit, 2.0)
  expect 899 <= visit.shown().ticks <= 900
  visit.toggle_pace(:paused)
  wait(edit visit, 10.0)
  expect span(visit) == (0, visit.shown().ticks) and 9 * 360 < visit.shown().ticks < 11 * 360
}

type Step =
  | pass_time
  | wind(u16)
  | jump(Direction)
  | toggle(Pace)
  | restart
  | handle(u8)
  | resize
  | choose(Kind?)

type Steps = List<Step> where it.size <= 20

fn Step.take_in(self, edit visit: Visit) {
  match self {
    :pass_time => visit.advance(0.05)
    :wind(tick) => visit.wind_to(Int(tick) % 1000)
    :jump(direction) => visit.jump(direction)
    :toggle(pace) => visit.toggle_pace(pace)
    :restart => visit.watch_again()
    :handle(seed) => {
      var rng = random.new(seed)
      visit.handle((edit aquarium) => meddle(edit aquarium, edit rng))
      visit.resume()
    }
    :resize => visit.refit(Tank.shaped(0.6))
    :choose(kind) => visit.choose_knot(kind)
  }
}

test "whatever is done during a replay, the live hagfish goes on as if there had been none" (
  steps: Steps,
  pace: Pace,
) {
  set_time_limit(2m)
  var unwatched = new_visit()
  hold(edit unwatched, head)
  wait(edit unwatched, 2.0)
  unwatched.toggle_pace(pace)
  var visit = copy unwatched
  visit.watch_again()
  for step in steps { step.take_in(edit visit) }
  visit.back_to_tank()
  wait(edit visit, 0.3)
  wait(edit unwatched, 0.3)
  expect are_alike(visit.shown(), unwatched.aquarium)
  expect visit.pace() == pace and span(visit) == span(unwatched)
}

test "a brief grab, a wiping knot and a resize all leave the escape remembered, and Start over doesn't" {
  var visit = escaped()
  escape = span(visit)
  hold(edit visit, 44)
  wait(edit visit, 0.8)
  let_go(edit visit)
  wait_for(edit visit, "Slipping the knot off")
  wait(edit visit, 4.0)
  visit.refit(Tank.shaped(0.6))
  expect visit.aquarium.ticks == 0
  expect span(visit) == escape and story(visit) == plain_escape
  visit.start_over(Tank.shaped(0.6))
  expect visit.remembered is none
}

test "a grab during a wiping knot begins a struggle that already has one" {
  var visit = escaped()
  hold(edit visit, 44)
  wait(edit visit, 0.8)
  let_go(edit visit)
  wait_for(edit visit, "Sliding the knot along")
  hold(edit visit, head)
  expect span(visit) == (visit.aquarium.ticks, visit.aquarium.ticks)
  expect story(visit) == ["Sliding the knot along"]
}

test "letting go and taking hold again begins a new struggle, even during a pause" {
  var visit = new_visit()
  hold(edit visit, head)
  wait(edit visit, 1.0)
  visit.toggle_pace(:paused)
  let_go(edit visit)
  hold(edit visit, head)
  grabbed = visit.aquarium.ticks
  wait(edit visit, 2.0)
  expect span(visit) == (grabbed, visit.aquarium.ticks)
}

test "carrying on from a half-tied knot keeps the score, and the struggle goes on from there" {
  var visit = escaped()
  visit.watch_again()
  visit.jump(:on)
  visit.wind_to(visit.shown().ticks + 432)
  moment = copy visit.shown()
  visit.carry_on()
  expect not visit.is_replaying() and visit.pace() == :paused
  expect are_alike(visit.aquarium, moment.revived(1, none)) and span(visit) == (0, moment.ticks)
  expect headline(visit) == "Tying an overhand knot" and visit.aquarium.fish.grips.has(head)

  hold(edit visit, tail)
  expect headline(visit) == "Your hand took the knot's room"
  wait_for(edit visit, "It got away")
  expect visit.aquarium.escapes == 2
  expect story(visit) == [
    "Slime first", "Tying an overhand knot", "Your hand took the knot's room", "No room for a knot",
    "Tying an overhand knot", "Levering itself free", "Slipping the knot off", "It got away",
  ]
}

test "carrying on from either end of an older struggle drops the one that had just begun" {
  var visit = escaped()
  hold(edit visit, tail)
  wait(edit visit, 0.5)
  visit.watch_again()
  is_from_end = each(false, true)
  visit.wind_to(if is_from_end { 1_000_000 } else { 0 })
  visit.carry_on()
  expect story(visit) == if is_from_end { plain_escape } else { ["Slime first"] }
  visit.toggle_pace(:paused)
  wait(edit visit, 12.0)
  expect story(visit) == plain_escape
  expect visit.aquarium.escapes == if is_from_end { 1 } else { 2 }
}

test "of a struggle that's kept going for 45 s, the replay has the last 30" {
  set_time_limit(2m)
  var visit = new_visit(), start = laptop()
  for frames in 0..1350 {
    if not visit.aquarium.fish.is_held() { hold(edit visit, 20) }
    if frames == 450 { start = visit.aquarium }
    visit.advance(frame)
  }

  expect visit.aquarium.escapes >= 2
  expect span(visit) == (visit.aquarium.ticks - 30 * 360, visit.aquarium.ticks)
  visit.watch_again()
  expect are_alike(visit.shown(), start)
  wait(edit visit, 31.0)
  expect are_alike(visit.shown(), visit.aquarium)
}

test "a replay has a tangle just where the live placard had one, whichever way it's wound" {
  set_time_limit(3m)
  var visit = new_visit()
  visit.handle((edit aquarium) => { aquarium = hauled_over_the_rocks() })
  var seen = List<(Int, Text)>()
  while visit.aquarium.seconds < 50.0 {
    visit.advance(frame)
    seen.push((visit.aquarium.ticks, headline(visit)))
  }

  visit.watch_again()
  seen.retain(((tick, _)) => tick >= visit.shown().ticks)
  expect seen.size >= 900 and 0 < seen.count(((_, words)) => words == "In a tangle") < seen.size
  for (tick, words) in seen + seen.reversed() {
    visit.wind_to(tick)
    expect headline(visit) == words
  }
}

test "a replay has what really happened, however the choice of knot changed meanwhile or since" {
  var visit = new_visit(), seen = List<Aquarium>()
  hold(edit visit, 40)

  // It would start a knot at the 46th frame, but it's still making room at the 52nd.
  for frames in 0..150 {
    if frames == 44 { visit.choose_knot(:figure_eight) }
    if frames == 52 {
      expect headline(visit) == "No room for a knot"
      visit.choose_knot(:overhand)
    }

    seen.push(visit.aquarium)
    visit.advance(frame)
  }

  visit.choose_knot(:figure_eight)
  expect story(visit)[..3] == ["Slime first", "No room for a knot", "Tying an overhand knot"]
  visit.watch_again()
  for moment in seen + seen.reversed() {
    visit.wind_to(moment.ticks)
    expect are_alike(visit.shown(), moment)
  }
}

test "choosing after an escape leaves that escape to watch" {
  var visit = escaped()
  escape = span(visit)
  visit.choose_knot(:figure_eight)
  wait(edit visit, 1.0)
  expect span(visit) == escape and story(visit) == plain_escape
}

test "carrying on goes by the knot that's chosen now, and not the one that was then" {
  (was, now, tying) = each<(Kind, Kind?, Text)>(
    (:overhand, :figure_eight, "Tying a figure-eight knot"),
    (:figure_eight, none, "Tying an overhand knot"),
  )
  var visit = new_visit()
  visit.choose_knot(was)
  hold(edit visit, head)
  wait(edit visit, 2.0)
  visit.choose_knot(now)
  visit.watch_again()
  wait(edit visit, 1.0)
  visit.carry_on()
  visit.resume()
  wait(edit visit, 1.0)
  expect visit.aquarium.chosen_kind == now and headline(visit) == tying

  // The last stop is the end of the record, where it's still tying.
  expect story(visit) == ["Slime first", tying, tying]
}

test "Start over keeps the live choice of knot, even from a replay of another" {
  var visit = escaped()
  visit.choose_knot(:figure_eight)
  if each(false, true) { visit.watch_again() }
  visit.start_over(Tank.shaped(0.6))
  hold(edit visit, head)
  wait(edit visit, 2.0)
  expect headline(visit) == "Tying a figure-eight knot"
}
