// Which knot the hagfish ties, with one chosen or with none.
import ../../aquarium { Aquarium }
import ../../commentary
import ../../knots { Kind }
import ./playing { held_at, play_giving_up, play_out, play_until, tie_until }

// Holds it by the head until it's free, and returns the knot that it tied.
fn knot_of_an_escape(edit aquarium: Aquarium) -> Kind? {
  aquarium.grab(0, 74)
  aquarium.hold_up(0)
  play_until(edit aquarium, :tying)
  kind = copy aquarium.fish.knot?.kind
  expect play_out(edit aquarium) == [:tying, :sliding, :levering, :slipping_off]
  kind
}

test "it ties the chosen knot every time, and with none chosen goes by its last" {
  (chosen, other) = each((Kind.overhand, Kind.figure_eight), (Kind.figure_eight, Kind.overhand))
  var aquarium = held_at([])
  aquarium.choose_knot(chosen)
  for _ in 0..2 { expect knot_of_an_escape(edit aquarium) == chosen }
  aquarium.choose_knot(none)
  expect knot_of_an_escape(edit aquarium) == other
  expect knot_of_an_escape(edit aquarium) == chosen
}

test "wherever it's held, it makes room for a chosen figure-eight and gets free by it" {
  set_time_limit(2m)
  bead = each(0, 35, 46, 47, 80)
  var aquarium = held_at([bead], aspect: each(0.7, 2.4))
  aquarium.choose_knot(:figure_eight)
  aquarium.hold_up(0)
  play_until(edit aquarium, :tying)
  expect aquarium.fish.knot?.kind == :figure_eight and aquarium.fish.grips[0] == max(bead, 47)
  story = play_out(edit aquarium)
  expect story.has(:levering) and story.count(activity => activity == :tying) == 1
}

test "a chosen figure-eight that loses its room doesn't give way to an overhand knot" {
  var aquarium = held_at([74])
  aquarium.choose_knot(:figure_eight)
  tie_until(edit aquarium, 10)
  aquarium.grab(1, 44)
  play_giving_up(edit aquarium)
  expect aquarium.activity() == :squirming
  play_until(edit aquarium, :tying)
  expect aquarium.fish.knot?.kind == :figure_eight and aquarium.fish.free_tail() == 47
}

test "choosing leaves a knot that's under way as it is, and decides the next" {
  var aquarium = held_at([74])
  tie_until(edit aquarium, each(5, 34))
  var unchosen = copy aquarium
  aquarium.choose_knot(:figure_eight)
  expect play_out(edit aquarium) == play_out(edit unchosen) and aquarium.fish == unchosen.fish
  aquarium.choose_knot(:overhand)
  expect knot_of_an_escape(edit aquarium) == :overhand
}

test "it wipes itself with the chosen knot" {
  kind = each(Kind.overhand, Kind.figure_eight)
  var aquarium = held_at([])
  aquarium.choose_knot(kind)
  for _ in 0..2 {
    aquarium.grab(0, 44)
    aquarium.advance(0.5)
    aquarium.release(0)
    play_until(edit aquarium, :tying)
    expect aquarium.fish.knot?.kind == kind
    expect play_out(edit aquarium) == [:tying, :sliding, :slipping_off]
    expect not aquarium.fish.is_slimy() and aquarium.escapes == 0
  }
}

test "what the placard says of the room that it needs, and of a fancier knot, suits the choice" {
  (chosen, need, hint) = each<(Kind?, Text, Text)>(
    (none, "A knot takes 26 cm", "Held by the head, it has room for a fancier knot."),
    (:overhand, "A knot takes 26 cm", "For a fancier knot, choose Figure-eight."),
    (:figure_eight, "A figure-eight takes 35 cm", "it has to make room for its knot."),
  )
  var aquarium = held_at([8])
  aquarium.choose_knot(chosen)
  play_until(edit aquarium, :squirming)
  expect commentary.caption(aquarium).detail.starts_with(need)
  _ = play_out(edit aquarium)
  expect commentary.caption(aquarium).detail.ends_with(hint)
}
