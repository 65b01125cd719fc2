// Working the hands by keyboard.
import test_tabs { css, wait }
import ./page_helpers { hands_on, hold_in_the_open, is_pinched_at, open_exhibit }

with test_tabs

test "the keyboard can hold the very tip of the tail, and let go with just that hand" {
  tab = open_exhibit()
  tab.click("Hold its head")
  tab.click("Hold its tail")
  tab.click("Pause")
  for _ in 0..9 { tab.press("shift+left") }
  expect tab.texts(css(".ruler output")) == ["0 cm"]
  tab.press("backspace")
  expect tab.count(css(".grip")) == 1 and tab.texts(css(".ruler output")) == ["55 cm"]
}

test "the keyboard can put either hand on any bead, and empty it, and leave the other be" {
  set_time_limit(3m)
  (switches, start, other) = each((0, 74, 8), (1, 8, 74), (2, 74, 8))
  tab = open_exhibit()
  for button in ["Hold its tail", "Hold its head", "Pause"] { tab.click(button) }
  for _ in 0..switches { tab.press("shift+up") }

  // Each way, it goes one press too far, and has to stop at the end of the body.
  for _ in 0..=start { tab.press("shift+left") }
  for bead in 0..=80 {
    expect hands_on(tab, bead) == if bead == other { 2 } else { 1 }
    tab.press("shift+right")
  }

  expect hands_on(tab, 80) == 1 and hands_on(tab, other) == 1
  tab.press("backspace")
  expect hands_on(tab, 80) == 0 and hands_on(tab, other) == 1
}

test "each arrow key moves the hand its own way" {
  set_time_limit(2m)
  tab = open_exhibit()
  hold_in_the_open(tab)
  wait(1s)

  // A step of 60 units is 56 pixels in this window.
  for (key, x, y) in [
    ("up", 700.0, 144.0), ("left", 644.0, 144.0), ("down", 644.0, 200.0), ("right", 700.0, 200.0),
  ] {
    tab.press(key)
    wait(400ms)
    expect is_pinched_at(tab, x, y)
  }
}
