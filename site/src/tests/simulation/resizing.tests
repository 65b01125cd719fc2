// A resize changes nothing while the hagfish is held or has a knot.
import random
import ../../helpers { frame }
import ../../tank { Tank }
import ./playing { held_at, play_until }

test "however the window changes, an escape or a wiping goes just as if it hadn't" {
  set_time_limit(3m)
  var rng = random.new(each(1, 2, 3))
  var calm = held_at([rng.below(81)], aspect: 0.5 + 2.0 * rng.float())
  if each(false, true) {
    calm.advance(0.5)
    calm.release(0)
    play_until(edit calm, :tying)
  }

  var resized = copy calm
  while calm.is_held_or_knotted() {
    expect calm.seconds < 30.0
    resized.refit(Tank.shaped((6.0 * (rng.float() - 0.5)).exp()))
    calm.advance(frame)
    resized.advance(frame)
    expect resized.fish == calm.fish and resized.slime.threads == calm.slime.threads
    expect resized.gloves == calm.gloves and resized.escapes == calm.escapes
  }
}
