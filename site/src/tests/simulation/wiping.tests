// A grab draws slime, and a knot wipes it off.
import ./playing { held_at, play_out, play_until }

test "a grab draws slime, which the knot wipes off and leaves to dissolve in the water" {
  var aquarium = held_at([50])
  play_until(edit aquarium, :tying)
  expect aquarium.fish.coat[50] == 100
    and aquarium.fish.coat[70] > 0
    and aquarium.fish.coat[10] == 0
  expect aquarium.slime.threads.count(thread => thread.root is not none) == 51
  expect aquarium.slime.threads.any(thread => (thread.nodes[8] - thread.nodes[0]).length() > 80.0)

  _ = play_out(edit aquarium)
  expect not aquarium.fish.is_slimy()
  expect aquarium.slime.threads.count(thread => thread.root is none) == 51
  aquarium.advance(8.0)
  expect aquarium.slime.threads.is_empty()
}

test "if it's put down slimy, it ties a knot just to wipe itself" {
  var aquarium = held_at([50])
  aquarium.advance(0.5)
  aquarium.release(0)
  play_until(edit aquarium, :tying)
  expect aquarium.fish.is_slimy()
  expect play_out(edit aquarium) == [:tying, :sliding, :slipping_off]
  expect not aquarium.fish.is_slimy() and aquarium.escapes == 0
}
