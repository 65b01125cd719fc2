// What the page shows of a knot that jams.
import test_tabs { BrowserTab, becomes_true, css, wait }
import ./page_helpers { badge, comes_to, headline, listed_crossings, open_exhibit, score }

with test_tabs

// With these very steps, it ties its knot round its own neck, and that jams both ways.
fn held_low_by_both_ends() -> BrowserTab {
  tab = open_exhibit(window: (800, 1000))

  // At this rate, each frame is exactly the longest that the page plays.
  tab.set_frame_rate(10)
  wait(200ms)
  for button in ["Pause", "About", "Start over", "Pause"] { tab.click(button) }
  wait(100ms * 278)
  for (button, left, down) in [("Hold its head", 1, 10), ("Hold its tail", 8, 7)] {
    tab.click(button)
    for _ in 0..left { tab.press("left") }
    for _ in 0..down { tab.press("down") }
  }

  tab
}

test "with its knot jammed round its own neck, it still gets free and clean" {
  set_time_limit(5m)
  tab = held_low_by_both_ends()

  // The tank's time goes at half the rate of the test's.
  expect becomes_true(1m, () => headline(tab) == "The knot has jammed")
  expect comes_to(tab, "Wriggling out, knot and all") and tab.count(css(".grip")) == 2
  expect comes_to(tab, "Working the knot loose") and tab.count(css(".grip")) == 0
  expect listed_crossings(tab) == "over 1, under 2, over 3, under 1, over 2, under 3"
  expect score(tab) == "Hagfish 1, visitor 0"
  expect becomes_true(4m, () => headline(tab) == "It got away" and tab.count(css(".slime")) == 0)
}

test "in the replay of that jam, Next stops at each of its stages" {
  set_time_limit(5m)
  tab = held_low_by_both_ends()
  expect becomes_true(2m, () => headline(tab) == "It got away")
  tab.click("Watch again")
  for (seconds, words, grips) in [
    ("0.0", "Slime first", 2),
    ("2.1", "No room for a knot", 2),
    ("4.4", "Tying an overhand knot", 2),
    ("6.7", "Levering itself free", 2),
    ("15.9", "The knot has jammed", 2),
    ("18.5", "Wriggling out, knot and all", 2),
    ("21.0", "Working the knot loose", 0),
    ("23.4", "Slipping the knot off", 0),
    ("25.6", "It got away", 0),
  ] {
    expect badge(tab) == "replay {seconds} of 25.6 s" and headline(tab) == words
    expect tab.count(css(".grip")) == grips
    tab.click("Next")
  }
}
