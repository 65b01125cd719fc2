// Choosing the knot with the Knot control.
import test_tabs { BrowserTab, css, wait }
import ./page_helpers {
  choose, chosen, comes_to, hands_on, headline, is_on, listed_crossings, open_exhibit, score,
  upright, upright_picture,
}

with test_tabs

const overhand = "Tying an overhand knot"
const figure_eight = "Tying a figure-eight knot"

// Presses Head and waits 15 s. Returns the headline of 1.7 s in.
fn hold_its_head(tab: BrowserTab) -> Text {
  tab.click("Hold its head")
  wait(1.7s)
  tying = headline(tab)
  wait(13.3s)
  tying
}

test "the page starts on Either, where the two knots take turns" {
  set_time_limit(5m)
  tab = open_exhibit(window: upright)
  expect chosen(tab) == "Either"
  for tying in [overhand, figure_eight, overhand] { expect hold_its_head(tab) == tying }
  expect score(tab) == "Hagfish 3, visitor 0"
}

test "with Figure-eight chosen, its first knot is one, and so is the next" {
  set_time_limit(4m)
  tab = open_exhibit(window: upright)
  choose(tab, "Figure-eight")
  tab.click("Hold its head")
  wait(1.7s)
  expect headline(tab) == figure_eight
  wait(3.8s)
  expect headline(tab) == "Sliding the knot along"
  expect listed_crossings(tab)
    == "over 1, under 2, over 3, under 4, over 2, under 1, over 4, under 3"
  wait(9.5s)
  expect hold_its_head(tab) == figure_eight and score(tab) == "Hagfish 2, visitor 0"
}

test "with Overhand chosen every knot is one, and Either then goes on with a figure-eight" {
  set_time_limit(5m)
  tab = open_exhibit(window: upright)
  choose(tab, "Overhand")
  for _ in 0..3 { expect hold_its_head(tab) == overhand }
  choose(tab, "Either")
  tab.click("Hold its head")
  wait(1.7s)
  expect headline(tab) == figure_eight
}

test "the knot that wipes it is the chosen one" {
  set_time_limit(2m)
  (choice, tying) = each(("Figure-eight", figure_eight), ("Either", overhand))
  tab = open_exhibit(window: upright)
  choose(tab, choice)
  tab.click("Hold its middle")
  wait(500ms)
  tab.click("Let go")
  wait(6.5s)
  expect headline(tab) == tying and score(tab) == "Nobody holds one for long."
}

// Presses Head, pauses, presses these keys on Knot, and plays on until just before the knot.
fn pause_for_keys(keys: [Str]) -> BrowserTab {
  tab = open_exhibit(window: upright)
  for button in ["About", "Start over", "Hold its head"] { tab.click(button) }
  wait(500ms)
  tab.click("Pause")
  tab.focus("Knot")
  for key in keys { tab.press(key) }
  expect is_on(tab, "Pause")
  expect headline(tab) == "Slime first" and hands_on(tab, 74) == 1
  tab.click("Pause")
  wait(800ms)
  tab
}

test "choosing by keyboard during a pause leaves the pause and the hand as they were" {
  set_time_limit(3m)
  untouched = pause_for_keys([])
  picture = upright_picture(untouched)
  untouched.close()

  // It opens the list, presses the hands' other keys, closes it, and only then chooses.
  tab = pause_for_keys([
    "down", "left", "shift+left", "backspace", "escape", "right", "enter", "down", "down", "enter",
  ])
  expect chosen(tab) == "Figure-eight" and upright_picture(tab) == picture
  wait(400ms)
  expect headline(tab) == figure_eight
}

test "the hands' keys work again after a pick by pointer, and Escape does from Knot itself" {
  tab = open_exhibit()
  for button in ["Hold its head", "Pause"] { tab.click(button) }
  choose(tab, "Overhand")
  tab.press("shift+left")
  expect hands_on(tab, 73) == 1
  tab.press_in("Knot", "escape")
  expect tab.count(css(".grip")) == 0
}

test "a replay hides Knot and shows the knot that was tied, and Carry on keeps the choice" {
  set_time_limit(2m)
  tab = open_exhibit(window: upright)
  tab.click("Hold its head")
  expect comes_to(tab, overhand)
  wait(500ms)
  choose(tab, "Figure-eight")
  tab.click("Watch again")
  expect not tab.is_visible("Knot") and comes_to(tab, overhand)
  for button in ["Watch again", "Carry on from here", "Pause"] { tab.click(button) }
  expect tab.is_visible("Knot") and chosen(tab) == "Figure-eight" and comes_to(tab, figure_eight)
}

test "About mentions Knot, and says that the knots take turns only on Either" {
  tab = open_exhibit()
  tab.click("About")
  expect tab.has_text(css("dialog"), "Set Knot to Overhand or Figure-eight")
  expect tab.has_text(css("dialog"), "With Knot on Either, hold its head twice running")
}
