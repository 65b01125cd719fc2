import ./physics { tick }

test "it changes its mind after half a second, and less than a frame sooner" {
  is_tied = each(true, false)
  var lookout = Lookout { sees_tangle: not is_tied }, seconds = 0.0

  // Shorter spells don't add up, and the last one may begin anywhere between two looks.
  for _ in 0..3 {
    for _ in 0..150 { lookout = lookout.after_tick(() => is_tied) }
    for _ in 0..12 { lookout = lookout.after_tick(() => not is_tied) }
  }

  for _ in 0..each(0..6) { lookout = lookout.after_tick(() => not is_tied) }
  while lookout.sees_tangle != is_tied {
    lookout = lookout.after_tick(() => is_tied)
    seconds += tick
  }

  expect 0.5 - 1.0 / 60.0 < seconds < 0.5001
}
