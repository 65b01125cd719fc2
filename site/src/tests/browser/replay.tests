// Watching a struggle again, on the page.
import test_tabs { BrowserTab, css, wait }
import ./page_helpers {
  badge, chosen, comes_to, hands_on, headline, is_on, let_it_escape, listed_crossings, neck,
  open_exhibit, score, sideways, tank, tap, turn, upright, upright_picture, wide,
}

with test_tabs

const slider = "Moment in the replay"

fn position(tab: BrowserTab) -> F64 { tab.value(slider).to_float() else panic("it's a slider") }

test "an escape plays again from its start, and Next goes through its headlines" {
  set_time_limit(3m)
  tab = open_exhibit(window: upright)
  expect tab.is_disabled("Watch again")
  let_it_escape(tab)
  tab.click("Watch again")
  expect headline(tab) == "Slime first" and badge(tab) == "replay 0.0 of 10.0 s"
  marks = tab.bounding_boxes(css(".mark"))
  track = tab.bounding_box(css(".track"))
  expect marks.size == 5
  for index, words in [
    "Tying an overhand knot", "Sliding the knot along", "Levering itself free",
    "Slipping the knot off", "It got away",
  ] {
    tab.click("Next")
    expect headline(tab) == words and is_on(tab, "Pause") and score(tab) == "Hagfish 1, visitor 0"
    expect (marks[index].x + 1.0).is_near(track.x + track.width * position(tab) / 10.0, 2.0)
    if index is 1 | 2 {
      expect listed_crossings(tab) == "over 1, under 2, over 3, under 1, over 2, under 3"
    }
  }

  end = position(tab)
  tab.click("Next")
  expect position(tab) == end
  tab.click("Previous")
  expect headline(tab) == "Slipping the knot off"

  for _ in 0..3 {
    tab.click("Watch again")
    wait(5s)
    expect position(tab).is_near(5.0, 0.1)
    wait(6s)
    expect position(tab) == end and score(tab) == "Hagfish 1, visitor 0"
  }

  tab.click("Back to the tank")
  expect badge(tab) == "" and score(tab) == "Hagfish 1, visitor 0" and not is_on(tab, "Pause")

  // A grab with no knot doesn't replace it, and nor does the knot that wipes off that grab's slime.
  tab.click("Hold its middle")
  wait(800ms)
  tab.click("Let go")
  expect comes_to(tab, "Sliding the knot along") and comes_to(tab, "It got away")
  tab.click("Watch again")
  expect badge(tab) == "replay 0.0 of 10.0 s"
  for button in ["About", "Start over"] { tab.click(button) }
  expect tab.is_disabled("Watch again") and badge(tab) == "" and headline(tab) == "Go on, grab it"
}

test "nothing that's pressed in a replay reaches the live tank, which Escape goes back to" {
  set_time_limit(2m)
  tab = open_exhibit(window: upright)
  tab.click("Hold its head")
  wait(5s)
  tab.click("Pause")
  wait(100ms)
  (before, close_up) = (upright_picture(tab), tab.bounding_box(css("#close-up")))

  tab.click("Watch again")
  for seconds in ["4", "0.5", "3", "0"] { tab.type(slider, seconds) }
  wait(100ms)
  expect upright_picture(tab) != before

  // These are bead 4 and the pinch, at the start of the replay.
  for spot in [(45.0, 291.0), (321.0, 292.0)] { tap(tab, spot) }
  for key in ["backspace", "shift+left", "up", "left"] { tab.press(key) }
  expect tab.count(css(".grip")) == 1
  turn(tab, sideways)
  turn(tab, upright)

  tab.key_down("escape")
  tab.key_repeat("escape")
  tab.key_up("escape")
  wait(100ms)
  expect is_on(tab, "Pause") and upright_picture(tab) == before and hands_on(tab, 74) == 1
  expect tab.bounding_box(css("#close-up")) == close_up
  tab.click("Pause")
  expect comes_to(tab, "It got away") and score(tab) == "Hagfish 1, visitor 0"
}

test "the slider winds by pointer and by arrow keys, and pauses, and slow motion slows a replay" {
  set_time_limit(2m)
  tab = open_exhibit()
  tab.click("Hold its head")
  wait(4s)
  tab.press_in("Watch again", "enter")
  tab.press_in("Slow motion", "enter")
  wait(2s)
  expect position(tab).is_near(0.5, 0.03)

  track = tab.bounding_box(css(".track"))
  tab.point_at(css(".track"), 0.75 * track.width, 16.0)
  tab.pointer_down()
  expect position(tab).is_near(3.0, 0.05) and is_on(tab, "Pause")
  tab.point_at(css(".track"), 0.25 * track.width, 16.0)
  tab.pointer_up()
  wait(500ms)
  start = position(tab)
  expect start.is_near(1.0, 0.05) and tab.is_focused(slider)
  for (key, offset) in [("right", 0.1), ("up", 1.1), ("left", 1.0), ("down", 0.0)] {
    tab.press(key)
    expect position(tab).is_near(start + offset, 0.001)
  }

  tab.press_in("Pause", "enter")
  tab.press("right")
  expect is_on(tab, "Pause")
  tab.press_in("Back to the tank", "enter")
  expect tab.is_focused("Watch again") and not is_on(tab, "Pause") and not is_on(tab, "Slow motion")
}

test "a hand that's being dragged when a replay starts keeps hold" {
  set_time_limit(2m)
  tab = open_exhibit()
  tab.finger_down(css(tank), neck.0, neck.1)
  expect comes_to(tab, "Tying an overhand knot")
  tab.press_in("Watch again", "enter")
  lifts_in_replay = each(true, false)
  if lifts_in_replay { tab.finger_up() }
  tab.press("escape")
  if not lifts_in_replay { tab.finger_up() }
  expect badge(tab) == "" and tab.count(css(".grip")) == 1
}

test "a visitor can carry on from a half-tied knot, and try another grip" {
  set_time_limit(3m)
  tab = open_exhibit(window: upright)
  let_it_escape(tab)

  // The second click mustn't reach Carry on from here, which has just appeared.
  tab.double_click("Watch again")
  tab.click("Next")
  for _ in 0..12 { tab.press("right") }
  tab.click("Carry on from here")
  expect badge(tab) == "" and is_on(tab, "Pause") and headline(tab) == "Tying an overhand knot"
  expect hands_on(tab, 74) == 1 and score(tab) == "Hagfish 1, visitor 0"

  tab.click("Hold its tail")
  expect headline(tab) == "Your hand took the knot's room"
  expect comes_to(tab, "Levering itself free") and comes_to(tab, "It got away")
  expect score(tab) == "Hagfish 2, visitor 0"
  tab.click("Watch again")
  expect headline(tab) == "Slime first" and hands_on(tab, 74) == 1
  for _ in 0..2 { tab.click("Next") }
  expect headline(tab) == "Your hand took the knot's room"
  tab.press_in(slider, "end")
  expect headline(tab) == "It got away"
}

test "a hand that held then can be tapped away after carrying on, even from the very start" {
  set_time_limit(2m)
  tab = open_exhibit(window: upright)
  for button in ["About", "Start over", "Hold its head"] { tab.click(button) }
  wait(2s)
  for button in ["Watch again", "Carry on from here", "Watch again"] { tab.click(button) }
  expect badge(tab) == "replay 0.0 of 0.0 s"
  tab.click("Back to the tank")
  tap(tab, (321.0, 292.0))
  expect tab.count(css(".grip")) == 0
}

test "a second press where Watch again was starts the replay over, even after a phone has turned" {
  set_time_limit(3m)
  (window, later) =
    each((wide, wide), (upright, upright), (sideways, sideways), (upright, sideways))
  tab = open_exhibit(window: window)
  tab.click("Hold its head")
  expect comes_to(tab, "It got away")
  turn(tab, later)
  button = tab.bounding_box("Watch again")
  spot = (button.x + button.width / 2.0, button.y + button.height / 2.0)
  tap(tab, spot, within: "main")
  start = badge(tab)
  expect start.starts_with("replay 0.0 of 10.") and tab.bounding_box("Watch again") == button
  wait(3s)
  expect position(tab).is_near(3.0, 0.1) and not tab.is_visible("Knot")
  tap(tab, spot, within: "main")
  expect badge(tab) == start
  tab.click("Back to the tank")
  expect headline(tab) == "It got away" and tab.bounding_box("Watch again") == button
  expect chosen(tab) == "Either"
}

test "a replay starts in slow motion if that's on, and Next turns it off just for the replay" {
  set_time_limit(2m)
  tab = open_exhibit()
  let_it_escape(tab)
  for button in ["Slow motion", "Watch again"] { tab.click(button) }
  wait(2s)
  expect badge(tab) == "replay 0.5 of 10.0 s" and is_on(tab, "Slow motion")
  tab.click("Next")
  expect badge(tab) == "replay 1.6 of 10.0 s"
  expect is_on(tab, "Pause") and not is_on(tab, "Slow motion")
  tab.click("Back to the tank")
  expect is_on(tab, "Slow motion") and not is_on(tab, "Pause")
}
