import ./helpers { straight_body }

test "a knot that won't form is backed off the tail and tried again" {
  // With no physics, the body stays straight however hard the muscles work.
  var fish = Hagfish(straight_body()), instinct = Instinct(), story = List<Activity>()
  fish.grab(0, 40)
  for _ in 0..360 * 10 {
    instinct.act(edit fish, false)
    if story.last() != instinct.activity(fish) { story.push(instinct.activity(fish)) }
  }

  expect story == [:startled, :tying, :backing_off, :startled, :tying]
}
