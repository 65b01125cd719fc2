// The page in the hands of a visitor who presses anything.
import test_tabs { css }
import ./page_helpers { open_exhibit, tank }

with test_tabs

test "random clicks and keys never break it" {
  set_time_limit(3m)
  tab = open_exhibit()
  tab.run_random_steps(25)
  expect tab.count(css(tank)) == 1
}
