// Taking hold and letting go, by mouse or by finger.
import test_tabs { css, wait }
import ./page_helpers { headline, neck, open_exhibit, tank, tap }

with test_tabs

test "a press on open water takes hold of nothing" {
  tab = open_exhibit()
  tap(tab, (640.0, 120.0))
  expect headline(tab) == "Go on, grab it"
}

test "an interrupted touch lets go" {
  tab = open_exhibit()
  tab.finger_down(css(tank), neck.0, neck.1)
  wait(100ms)
  expect headline(tab) == "Slime first"
  tab.cancel_touch()
  expect headline(tab) == "Limp, and covered in slime"
}

test "Let go and Escape each empty both hands" {
  tab = open_exhibit()
  for lets_go_by_key in [false, true] {
    tab.click("Hold its middle")
    tab.click("Hold its head")
    expect tab.count(css(".grip")) == 2 and tab.texts(css(".ruler output")) == ["33 cm"]
    if lets_go_by_key { tab.press("escape") } else { tab.click("Let go") }
    expect tab.count(css(".grip")) == 0
  }
}
