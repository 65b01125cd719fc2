// Pause and Slow motion, and what ends each of them.
import test_tabs { wait }
import ./page_helpers { headline, is_on, open_exhibit }

with test_tabs

test "a pause stops it until it's grabbed, and slow motion takes four times as long" {
  set_time_limit(2m)
  tab = open_exhibit()
  tab.click("Hold its head")
  tab.click("Pause")
  wait(2s)
  expect headline(tab) == "Slime first"
  tab.click("Hold its middle")
  expect not is_on(tab, "Pause")

  tab.click("Slow motion")
  wait(5.5s)
  expect headline(tab) == "Slime first"
  wait(1s)
  expect headline(tab) == "Tying an overhand knot"
}

test "for someone who wants less motion, it starts paused" {
  tab = open_exhibit(wants_less_motion: true)
  expect is_on(tab, "Pause")
}
