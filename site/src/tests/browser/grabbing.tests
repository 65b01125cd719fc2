// Taking hold and letting go, by mouse or by finger.
import test_tabs { BrowserTab, css, wait }
import ./page_helpers { badge, headline, is_on, neck, open_exhibit, open_water, tank, tap }

with test_tabs

test "a press on open water takes hold of nothing" {
  tab = open_exhibit()
  tap(tab, open_water)
  expect headline(tab) == "Go on, grab it"
}

test "an interrupted touch lets go" {
  tab = open_exhibit()
  tab.finger_down(css(tank), neck.0, neck.1)
  wait(100ms)
  expect headline(tab) == "Slime first"
  tab.cancel_touch()
  expect headline(tab) == "Limp, and covered in slime"
}

test "Let go and Escape each empty both hands" {
  tab = open_exhibit()
  for lets_go_by_key in [false, true] {
    tab.click("Hold its middle")
    tab.click("Hold its head")
    expect tab.count(css(".grip")) == 2 and tab.texts(css(".ruler output")) == ["33 cm"]
    if lets_go_by_key { tab.press("escape") } else { tab.click("Let go") }
    expect tab.count(css(".grip")) == 0
  }
}

test "a right click takes no hold and leaves a pause on, where a left click ends it" {
  tab = open_exhibit()
  for button in ["Pause", "About", "Start over"] { tab.click(button) }

  // The first pose lies across the middle of the picture, which is where these clicks go.
  tab.right_click(css(tank))
  expect tab.count(css(".grip")) == 0 and is_on(tab, "Pause")
  tab.click(css(tank))
  expect tab.count(css(".grip")) == 1 and not is_on(tab, "Pause")
  expect headline(tab) == "Slime first"
}

type Cursor = arrow | open_hand | closed_hand

// A test can't see the pointer itself, so this goes by the classes that style.css gives one to.
fn cursor_over(tab: BrowserTab, spot: (F64, F64)) -> Cursor {
  tab.point_at(css(tank), spot.0, spot.1)
  if tab.count(css("{tank}.dragging")) == 1 { return :closed_hand }
  if tab.count(css("{tank}.can-grab")) == 1 { :open_hand } else { :arrow }
}

test "the pointer is an open hand over the body and a closed one in a drag, but not in a replay" {
  tab = open_exhibit()
  tab.click("Pause")
  expect cursor_over(tab, open_water) == :arrow
  expect cursor_over(tab, neck) == :open_hand
  tab.pointer_down()
  expect cursor_over(tab, neck) == :closed_hand

  wait(2s)
  tab.press_in("Watch again", "enter")
  tab.pointer_up()
  expect badge(tab) != "" and cursor_over(tab, neck) == :arrow
}
