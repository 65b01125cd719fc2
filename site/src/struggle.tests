import random { Rng }
import ./helpers { are_alike, headline_of, laptop, meddle }
import ./vector { Vector }

fn held_by_the_head() -> Aquarium {
  var aquarium = laptop()
  aquarium.advance(0.3)
  aquarium.grab(0, 74)
  aquarium
}

// The plain way to record: keep every moment whole, from an aquarium that knows of no record.
fn keep_every_moment(edit moments: List<Aquarium>, edit aquarium: Aquarium, seconds: F64) {
  aquarium.advance_while(seconds, moment => {
    if moments.last()?.is_held_or_knotted() else true { moments.push(moment) }
    true
  })
}

// A hand that lets go too soon would leave little to record, so it takes hold again.
fn meddle_for_a_while(edit aquarium: Aquarium, edit rng: Rng) {
  meddle(edit aquarium, edit rng)
  if aquarium.seconds < 6.0 and not aquarium.fish.is_held() { aquarium.grab(0, 60) }
}

test "whichever way it's wound, each moment is the very aquarium that there was then" {
  set_time_limit(3m)
  var rng = random.new(each(1, 2, 3, 4))
  var live = held_by_the_head(), plain = held_by_the_head()
  var struggle = Struggle(live), moments = List<Aquarium>()
  while not struggle.is_over() and live.seconds < 12.0 {
    // Some frames are too short for a tick, and some have a burst of handling before them.
    while not struggle.is_over() and rng.chance(0.05) {
      var twin = copy rng
      meddle_for_a_while(edit live, edit rng)
      meddle_for_a_while(edit plain, edit twin)
      struggle.note_handling(live)
    }

    if struggle.is_over() { break }

    // Now and then the visitor carries on from a little way back.
    if moments.size > 200 and rng.chance(0.01) {
      kept = moments.size - 1 - rng.below(200)
      var rewound = struggle.playhead_at_start()
      struggle.wind(edit rewound, moments[kept].ticks)
      (live, plain) = (rewound.moment.revived(5, none), moments[kept].revived(5, none))
      struggle.go_on_from(live)
      moments.truncate(kept)
    }

    seconds = 0.05 * rng.float().powi(2)
    struggle.advance(edit live, seconds)
    keep_every_moment(edit moments, edit plain, seconds)
    expect are_alike(live, plain)
  }

  if moments.last()?.is_held_or_knotted() else true { moments.push(plain) }
  expect moments.size > 5 * 360
  expect (struggle.first_tick, struggle.last_tick())
    == (moments[0].ticks, moments[moments.size - 1].ticks)
  var playhead = struggle.playhead_at_start()
  for moment in moments {
    struggle.wind(edit playhead, moment.ticks)
    expect are_alike(playhead.moment, moment)
  }

  var index = moments.size - 1
  for _ in 0..200 {
    index = (index + if rng.chance(0.8) { -rng.below(20) } else { rng.below(4000) }).floor_mod(
      moments.size
    )
    struggle.wind(edit playhead, moments[index].ticks)
    expect are_alike(playhead.moment, moments[index])
  }

  var changes = List<Int>()
  for later in 1..moments.size {
    if headline_of(moments[later]) != headline_of(moments[later - 1]) {
      changes.push(moments[later].ticks)
    }
  }

  expect struggle.marks() == changes
}

test "a record ends at the very tick at which the hagfish is free with no knot" {
  var live = held_by_the_head()
  var struggle = Struggle(live)
  while not struggle.is_over() { struggle.advance(edit live, 0.05) }
  expect headline_of(struggle.latest) == "It got away"
  expect struggle.marks().last() == struggle.last_tick()
}

test "dragging a hand about, or working it during a pause, doesn't make the record any larger" {
  var live = held_by_the_head()
  var struggle = Struggle(live)
  for step in 0..60 {
    live.aim(0, Vector { x: F64(step), y: -400.0 })
    struggle.note_handling(live)
    struggle.advance(edit live, 1.0 / 60.0)
  }

  for step in 0..100 {
    live.slide_grip(0, if step % 2 == 0 { :headward } else { :tailward })
    struggle.note_handling(live)
  }

  expect struggle.chapters.size <= 6
}

test "however long a struggle goes on, its record stops growing after 30 s" {
  set_time_limit(2m)
  var live = held_by_the_head()
  var struggle = Struggle(live)
  while live.seconds < 70.0 {
    if not live.fish.is_held() { live.grab(0, 20) }
    struggle.note_handling(live)
    struggle.advance(edit live, 0.05)
    expect not struggle.is_over() and struggle.chapters.size < 160 and struggle.headlines.size < 30
    expect struggle.chapters.sum(chapter => chapter.frames.size) < 610
  }
}
