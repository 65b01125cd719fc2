// The buttons take a tap while another finger is down.
import test_tabs { BrowserTab, css, wait }
import ./page_helpers {
  chosen, comes_to, headline, is_on, is_pinched_at, neck, open_exhibit, tank, tap,
}

with test_tabs

fn tap_with_second_finger(tab: BrowserTab, target: Str) {
  tab.finger_down(target, 20.0, 15.0, finger: 2)
  tab.finger_up(finger: 2)
  wait(100ms)
}

fn holding_its_neck() -> BrowserTab {
  tab = open_exhibit(has_touch: true)
  tab.finger_down(css(tank), neck.0, neck.1 - 20.0)
  expect tab.count(css(".grip")) == 1
  tab
}

test "a second finger pauses, slows and lets go, and the first keeps hold until then" {
  set_time_limit(2m)
  tab = holding_its_neck()
  wait(3s)
  tap_with_second_finger(tab, "Pause")
  expect is_on(tab, "Pause") and tab.count(css(".grip")) == 1
  for button in ["Pause", "Slow motion", "Numbers"] { tap_with_second_finger(tab, button) }
  expect not is_on(tab, "Pause") and is_on(tab, "Slow motion") and not is_on(tab, "Numbers")

  tab.finger_move(css(tank), 700.0, 110.0)
  wait(4s)
  expect is_pinched_at(tab, 700.0, 110.0)
  tap_with_second_finger(tab, "Let go")
  expect tab.count(css(".grip")) == 0
}

test "a second finger can choose while the first is dragging it" {
  set_time_limit(2m)
  tab = open_exhibit()
  tab.finger_down(css(tank), neck.0, neck.1)
  for target in ["Knot", "Figure-eight"] {
    wait(400ms)
    tab.finger_down(target, 20.0, 15.0, finger: 2)
    tab.finger_up(finger: 2)
  }

  expect chosen(tab) == "Figure-eight" and tab.attribute("Knot", "aria-expanded") == "false"
  expect comes_to(tab, "Tying a figure-eight knot") and tab.count(css(".grip")) == 1
}

test "a second finger chooses and replays after it has escaped from the first" {
  set_time_limit(2m)
  tab = holding_its_neck()
  expect comes_to(tab, "Sliding the knot along") and comes_to(tab, "It got away")
  for button in ["Knot", "Figure-eight", "Watch again"] { tap_with_second_finger(tab, button) }
  expect tab.is_visible(css(".replay-badge")) and headline(tab) == "Slime first"
  tap_with_second_finger(tab, "Back to the tank")
  expect chosen(tab) == "Figure-eight"
}

test "a second finger that slides off a button, or only rests on it, doesn't press it" {
  tab = holding_its_neck()
  tab.finger_down("Pause", 20.0, 15.0, finger: 2)
  if each(false, true) { tab.finger_move("Pause", 20.0, -60.0, finger: 2) } else { wait(1.5s) }
  tab.finger_up(finger: 2)
  expect not is_on(tab, "Pause")
  tap_with_second_finger(tab, "Pause")
  expect is_on(tab, "Pause")
}

// What the other finger does during a tap.
type Other = drags | lands_later | lifts_sooner | rests_on_placard

const buttons = "button, summary"

// Presses the button at this spot, by a finger or else by the mouse, and returns what then shows.
fn outcome(tab: BrowserTab, opener: Str?, other: Other, spot: (F64, F64), by_finger: Bool) -> Text {
  prepare(tab, opener, other)
  front = if opener == "About" { "dialog" } else { "main" }
  corner = tab.bounding_box(css(front))
  (x, y) = (spot.0 - corner.x, spot.1 - corner.y)
  if by_finger { tab.finger_down(css(front), x, y, finger: 2) }
  if other == :lands_later { tab.finger_down(css(tank), 20.0, 200.0) }
  if other == :lifts_sooner { tab.finger_up() }
  if by_finger { tab.finger_up(finger: 2) } else { tap(tab, (x, y), within: front) }

  shown = "{tab.screen()} {tab.count(css(".grip"))} grips"
  if other != :lifts_sooner { tab.finger_up() }
  shown
}

// It's held and paused with a knot to replay, and `opener` has brought up other buttons.
fn prepare(tab: BrowserTab, opener: Str?, other: Other) {
  tab.reload()
  tab.set_frame_rate(20)
  wait(100ms)
  match other {
    :drags => tab.finger_down(css(tank), 500.0, 230.0)
    :lands_later => {}
    :lifts_sooner => tab.finger_down(css(tank), 20.0, 200.0)
    :rests_on_placard => tab.finger_down(css("main > footer"), 20.0, 20.0)
  }

  if other == :drags { expect tab.count(css(".grip")) == 1 } else { tab.click("Hold its head") }
  expect comes_to(tab, "Tying an overhand knot")
  tab.click("Pause")
  if opener is some(button) { tab.click(button) }
}

test "every button does for a finger just what it does for a mouse, wherever another finger is" {
  set_time_limit(5m)
  (opener, within, other) = each<(Text?, Text, Other)>(
    (none, "main", :drags),
    (none, ".view", :lands_later),
    (none, ".view", :lifts_sooner),
    (none, ".view", :rests_on_placard),
    ("Watch again", "main", :drags),
    ("Knot", ".choice", :drags),
    ("About", "dialog", :drags),
  )
  tab = open_exhibit(window: (700, 760), has_touch: true)
  prepare(tab, opener, other)
  boxes = tab.bounding_boxes(css("{within} :is({buttons})"))
  if other != :lands_later { tab.finger_up() }
  expect boxes.size >= 3
  for box in boxes {
    spot = (box.x + box.width / 2.0, box.y + box.height / 2.0)
    expect outcome(tab, opener, other, spot, true) == outcome(tab, opener, other, spot, false)
  }
}
