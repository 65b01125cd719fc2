// What the page says of a tangle.
import test_tabs { becomes_true, css, wait }
import ./page_helpers { comes_to, headline, open_exhibit, upright }

with test_tabs

test "a plain escape is never called a tangle, even just after the knot slips off" {
  set_time_limit(2m)
  tab = open_exhibit()
  tab.click("Hold its head")
  always(
    () => headline(tab) != "In a tangle",
    () => {
      expect comes_to(tab, "It got away")
      wait(2s)
    },
  )

  expect tab.has_text(css(".crossings"), "None just now")
}

test "in a tangle, the placard says that it's an accident and lists no crossings" {
  set_time_limit(2m)
  tab = open_exhibit(window: upright)

  // These steps were searched for, so if the physics changes, search again. At this rate, each
  // frame is exactly the longest that the page plays.
  tab.set_frame_rate(10)
  wait(200ms)
  for button in ["About", "Start over"] { tab.click(button) }
  for (frames, button, keys) in [
    (22, "Hold its head", [("left", 3), ("down", 8)]),
    (30, "Hold its tail", [("right", 7), ("down", 9)]),
  ] {
    wait(100ms * frames)
    tab.click(button)
    for (key, times) in keys {
      for _ in 0..times { tab.press(key) }
    }
  }

  expect comes_to(tab, "In a tangle") and tab.count(css(".grip")) > 0
  expect tab.has_text(css(".commentary"), "This knot is an accident, and not one that it tied.")
  expect tab.texts(css(".crossings p")) == ["A tangle's crossings aren't listed."]
  expect not tab.is_visible(css("#close-up"))

  expect becomes_true(3s, () => headline(tab) != "In a tangle")
  expect tab.has_text(css(".crossings"), "None just now")
}
