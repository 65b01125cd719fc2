// A body that's taut between two hands is pulled through the front one.
import ../../aquarium { Aquarium }
import ../../hagfish { Hand }
import ../../physics { tick }
import ../../vector { Vector }
import ./playing { held_at, play_out, play_until }

// Pulls two hands this far apart in open water, each toward its own end of the body.
fn pull_apart(edit aquarium: Aquarium, rear: Hand, span: F64) {
  aquarium.aim(rear, Vector { x: -span / 2.0, y: -450.0 })
  aquarium.aim(1 - rear, Vector { x: span / 2.0, y: -450.0 })
}

test "backing through one hand pulls it through the other, but only once the slack has run out" {
  // It backs from bead 10 to bead 35. A link is 13 units long, so 20 links just reach 260.
  (span, front) = each((100.0, 50), (260.0, 55), (261.0, 56), (450.0, 70))
  rear: Hand = each(0, 1)
  var aquarium = held_at(if rear == 0 { [10, 50] } else { [50, 10] })
  pull_apart(edit aquarium, rear, span)
  play_until(edit aquarium, :tying)
  expect aquarium.fish.grips[rear] == 35 and aquarium.fish.grips[1 - rear] == front
}

test "a hand that's one bead behind the other doesn't jump past it when the body is taut" {
  rear: Hand = each(0, 1)
  var aquarium = held_at(if rear == 0 { [10, 11] } else { [11, 10] })
  pull_apart(edit aquarium, rear, 100.0)
  while aquarium.fish.grips[rear] == 10 { aquarium.advance(tick) }
  expect aquarium.fish.grips[rear] == 11 and aquarium.fish.grips[1 - rear] == 12
}

test "two hands that pull apart from one bead are parted as it backs through them" {
  var aquarium = held_at([10, 10])
  pull_apart(edit aquarium, 0, 100.0)
  play_until(edit aquarium, :tying)
  expect aquarium.fish.grips == [some(35), some(36)]
}

test "a taut body can be pulled right out of the front hand with no knot, which isn't yet an escape" {
  var aquarium = held_at([8, 74])
  pull_apart(edit aquarium, 0, 700.0)
  while aquarium.fish.grips[1] is not none {
    expect aquarium.activity() is :startled | :squirming
    aquarium.advance(tick)
  }

  // 700 units take 54 links, and there are only 53 between bead 27 and the head.
  expect aquarium.fish.grips[0] == 27 and aquarium.escapes == 0
  expect play_out(edit aquarium) == [:squirming, :tying, :levering, :slipping_off]
  expect aquarium.escapes == 1
}

test "a knot that levers the rear hand pulls a taut body through the front hand too" {
  var aquarium = held_at([35, 60])
  pull_apart(edit aquarium, 0, 260.0)
  while aquarium.fish.grips[1] is some(front) {
    rear = aquarium.fish.grips[0] else panic("the rear hand is the last to lose hold")
    expect front == max(60, rear + 20) and aquarium.seconds < 16.0
    aquarium.advance(tick)
  }

  expect aquarium.fish.grips[0] == 61 and aquarium.activity() == :levering
}
