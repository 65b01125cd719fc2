// What a change of the window's size does to the tank, and what it leaves alone.
import test_tabs { BoundingBox, becomes_true, css, wait }
import ./page_helpers {
  choose, chosen, comes_to, expect_on_screen, hands_on, headline, is_in_tank, let_it_escape,
  listed_crossings, neck, open_exhibit, score, sideways, tank, tank_fills_window, tap, turn,
  upright, upright_picture,
}

with test_tabs

test "it still works after its window has been squeezed to a sliver" {
  tab = open_exhibit()
  for (width, height) in [(100, 2000), (1280, 800)] {
    tab.resize(width, height)
    wait(200ms)
  }

  tab.click("Hold its head")
  expect comes_to(tab, "Tying an overhand knot")
}

test "turning a phone leaves a sliding knot as it was" {
  set_time_limit(2m)
  tab = open_exhibit(window: upright)
  tab.click("Hold its head")
  expect comes_to(tab, "Sliding the knot along")
  wait(500ms)
  tab.click("Pause")
  wait(100ms)
  before = upright_picture(tab)

  turn(tab, sideways)
  expect headline(tab) == "Sliding the knot along"

  turn(tab, upright)
  expect upright_picture(tab) == before
  expect listed_crossings(tab) == "over 1, under 2, over 3, under 1, over 2, under 3"
}

test "turned while it's tying, it finishes in its old tank, and then the tank fills the window" {
  set_time_limit(2m)
  tab = open_exhibit(window: sideways)
  tab.click("Hold its middle")
  expect comes_to(tab, "Tying an overhand knot")
  turn(tab, upright)

  // A picture of 800 by 290 shrinks to 390 by 141, which lies from 211.3 to 352.7, in a thin frame.
  expect is_in_tank(tab, 2.0, 212.0) and is_in_tank(tab, 388.0, 351.0)
  expect not is_in_tank(tab, 195.0, 204.0) and not is_in_tank(tab, 195.0, 360.0)
  expect comes_to(tab, "Levering itself free") and comes_to(tab, "Slipping the knot off")
  expect not tank_fills_window(tab)
  expect comes_to(tab, "It got away") and becomes_true(1s, () => tank_fills_window(tab))
  expect score(tab) == "Hagfish 1, visitor 0"

  turn(tab, sideways)
  expect tank_fills_window(tab) and score(tab) == "Hagfish 1, visitor 0"
}

// Where a pixel of an upright phone's picture, 390 by 564, is in a sideways one of 800 by 290.
fn turned(spot: (F64, F64)) -> (F64, F64) {
  (400.0 + (spot.0 - 195.0) * 290.0 / 564.0, spot.1 * 290.0 / 564.0)
}

test "in a tank that has kept its shape, a tap lands on what's drawn there" {
  tab = open_exhibit(window: upright)
  for button in ["About", "Start over", "Hold its head", "Pause"] { tab.click(button) }

  // These are beads 4 and 74 of the first pose.
  (tail_spot, pinch) = (turned((45.0, 291.0)), turned((321.0, 292.0)))
  turn(tab, sideways)
  skin = tab.color_at(css(tank), tail_spot.0, tail_spot.1)
  expect skin.a > 240 and skin.r > skin.g + 20
  tap(tab, tail_spot)
  expect hands_on(tab, 74) == 1 and hands_on(tab, 4) == 1
  tap(tab, pinch)
  expect hands_on(tab, 74) == 0 and hands_on(tab, 4) == 1
}

test "a finger that's dragging it keeps hold when the window changes" {
  tab = open_exhibit()
  tab.finger_down(css(tank), neck.0, neck.1)
  turn(tab, upright)
  expect tab.count(css(".grip")) == 1 and not tank_fills_window(tab)
}

test "a knot that's wiping it goes on when the phone turns, and slips off the head" {
  set_time_limit(2m)
  tab = open_exhibit(window: upright)
  tab.click("Hold its middle")
  wait(500ms)
  tab.click("Let go")
  expect comes_to(tab, "Tying an overhand knot")
  turn(tab, sideways)
  expect comes_to(tab, "Sliding the knot along") and comes_to(tab, "Slipping the knot off")
  expect not tank_fills_window(tab)
  expect comes_to(tab, "Go on, grab it") and becomes_true(1s, () => tank_fills_window(tab))
}

test "letting go or starting over makes the tank fill the window, even during a pause" {
  tab = open_exhibit(window: upright)
  tab.click("Hold its head")
  tab.click("Pause")
  turn(tab, sideways)
  expect not tank_fills_window(tab)
  if each(false, true) {
    tab.click("Let go")
  } else {
    // This takes hold again before the next frame.
    for button in ["About", "Start over", "Hold its head"] { tab.click(button) }
  }

  expect becomes_true(1s, () => tank_fills_window(tab))
}

test "turning a phone there and back during a pause keeps the score" {
  set_time_limit(2m)
  tab = open_exhibit(window: upright)
  tab.click("Hold its head")
  expect comes_to(tab, "It got away")
  tab.click("Pause")
  for window in [sideways, upright] {
    turn(tab, window)
    expect score(tab) == "Hagfish 1, visitor 0"
  }
}

test "a replay keeps its own tank's shape, and so does carrying on from it, until it's free" {
  set_time_limit(3m)
  tab = open_exhibit(window: upright)
  let_it_escape(tab)
  turn(tab, sideways)
  expect tank_fills_window(tab)
  tab.click("Watch again")
  for _ in 0..2 { tab.click("Next") }
  wait(100ms)

  // The upright tank lies from 299.7 to 500.3, and no button covers it.
  expect is_in_tank(tab, 301.0, 2.0) and is_in_tank(tab, 499.0, 288.0)
  expect not is_in_tank(tab, 290.0, 160.0) and not is_in_tank(tab, 510.0, 160.0)
  glass = BoundingBox { x: 299.0, y: 0.0, width: 202.0, height: 290.0 }
  expect not tab.bounding_boxes(css("button, input, .replay-badge")).any(box => box.overlaps(glass))
  expect_on_screen(tab, ".crossings li", sideways)

  tab.click("Carry on from here")
  tab.click("Pause")
  expect comes_to(tab, "Slipping the knot off") and not tank_fills_window(tab)
  expect comes_to(tab, "It got away") and becomes_true(1s, () => tank_fills_window(tab))
}

test "Start over and a resize keep the choice, and it and its list fit" {
  set_time_limit(2m)
  has_touch = each(false, true)
  tab = open_exhibit(window: upright, has_touch: has_touch)
  choose(tab, "Figure-eight")
  for button in ["About", "Start over"] { tab.click(button) }
  heights = if has_touch { (540.0, 278.0) } else { (564.0, 290.0) }
  for (window, height) in [(upright, heights.0), (sideways, heights.1)] {
    turn(tab, window)
    expect chosen(tab) == "Figure-eight" and tab.bounding_box(css(tank)).height == height
    boxes = tab.bounding_boxes(css("button"))
    expect boxes.all(box => boxes.count(other => other.overlaps(box)) == 1)
    tab.click("Knot")
    expect tab.texts(css("[role=option][aria-selected=true]")) == ["Figure-eight"]
    expect_on_screen(tab, "button", window)
    tab.press("escape")
  }

  tab.click("Hold its head")
  expect comes_to(tab, "Tying a figure-eight knot")
}
