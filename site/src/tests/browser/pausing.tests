// Pause and Slow motion, and what ends each of them.
import test_tabs { css, wait }
import ./page_helpers { headline, is_on, neck, open_exhibit, open_water, tap }

with test_tabs

test "a pause stops it until it's grabbed, and slow motion takes four times as long" {
  set_time_limit(2m)
  tab = open_exhibit()
  tab.click("Hold its head")
  tab.click("Pause")
  wait(2s)
  expect headline(tab) == "Slime first"
  tab.click("Hold its middle")
  expect not is_on(tab, "Pause")

  tab.click("Slow motion")
  wait(5.5s)
  expect headline(tab) == "Slime first"
  wait(1s)
  expect headline(tab) == "Tying an overhand knot"
}

test "for someone who wants less motion, it starts paused" {
  tab = open_exhibit(wants_less_motion: true)
  expect is_on(tab, "Pause")
}

test "a tap on the water leaves that pause on, and one on the body or on a hand ends a pause" {
  tab = open_exhibit(wants_less_motion: true)
  tap(tab, open_water)
  expect is_on(tab, "Pause")
  tap(tab, neck)
  expect tab.count(css(".grip")) == 1 and not is_on(tab, "Pause")

  tab.click("Pause")
  expect is_on(tab, "Pause")
  tap(tab, neck)
  expect tab.count(css(".grip")) == 0 and not is_on(tab, "Pause")
}

test "a pause turns Slow motion off, and it stays off afterward" {
  tab = open_exhibit()
  for button in ["Slow motion", "Pause"] { tab.click(button) }
  expect is_on(tab, "Pause") and not is_on(tab, "Slow motion")
  tab.click("Pause")
  expect not is_on(tab, "Pause") and not is_on(tab, "Slow motion")
  tab.click("Hold its head")
  wait(1.7s)
  expect headline(tab) == "Tying an overhand knot"
}
