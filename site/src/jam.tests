fn stick(edit jam: Jam, ticks: Int) {
  for _ in 0..ticks { jam.note_stuck() }
}

test "a knot is turned back whenever it has been stuck for 1.5 s, and a slide starts that over" {
  var jam = Jam()
  for next in [Stage.one_way, :both_ways(:headward), :both_ways(:tailward), :both_ways(:headward)] {
    before = jam.stage
    stick(edit jam, 539)
    expect jam.stage == before and jam.is_sticking()
    jam.note_slide()
    expect not jam.is_sticking()
    stick(edit jam, 541)
    expect jam.stage == next
    jam.note_slide()
  }
}

test "after a knot is backed off, it shifts if it's held, and otherwise straightens out for 4 s" {
  is_held = each(false, true)
  var jam = Jam { stage: each(Stage.one_way, Stage.both_ways(:tailward)) }
  jam.note_knot_off(is_held)
  for _ in 0..4 * 360 - 1 { jam.wear_off(is_held) }
  expect jam.needs_shifting() == is_held and jam.needs_straightening() == not is_held
  for _ in 0..2 { jam.wear_off(false) }
  expect not jam.needs_shifting() and not jam.needs_straightening()
}

test "a knot that's worked off the head leaves no jam behind" {
  var jam = Jam { stage: :both_ways(:headward) }
  jam.note_knot_off(each(false, true))
  expect jam == Jam()
}
