// The buttons take a tap while another finger is down.
import test_tabs { BrowserTab, css, wait }
import ./page_helpers { chosen, comes_to, headline, is_on, neck, open_device, tank }

with test_tabs

fn tap_with_second_finger(tab: BrowserTab, target: Str) {
  tab.finger_down(target, 20.0, 15.0, finger: 2)
  tab.finger_up(finger: 2)
  wait(100ms)
}

fn holding_its_neck() -> BrowserTab {
  tab = open_device((1280, 800), true)
  tab.finger_down(css(tank), neck.0, neck.1 - 20.0)
  expect tab.count(css(".grip")) == 1
  tab
}

test "a second finger pauses, slows and lets go, and the first keeps hold until then" {
  set_time_limit(2m)
  tab = holding_its_neck()
  wait(3s)
  tap_with_second_finger(tab, "Pause")
  expect is_on(tab, "Pause") and tab.count(css(".grip")) == 1
  for button in ["Pause", "Slow motion", "Numbers"] { tap_with_second_finger(tab, button) }
  expect not is_on(tab, "Pause") and is_on(tab, "Slow motion") and not is_on(tab, "Numbers")

  tab.finger_move(css(tank), 700.0, 110.0)
  wait(4s)
  thumb = tab.color_at(css(tank), 703.0, 108.0)
  expect thumb.a == 255 and thumb.g > thumb.b + 50
  tap_with_second_finger(tab, "Let go")
  expect tab.count(css(".grip")) == 0
}

test "a second finger chooses and replays after it has escaped from the first" {
  set_time_limit(2m)
  tab = holding_its_neck()
  expect comes_to(tab, "Sliding the knot along") and comes_to(tab, "It got away")
  for button in ["Knot", "Figure-eight", "Watch again"] { tap_with_second_finger(tab, button) }
  expect tab.is_visible(css(".replay-badge")) and headline(tab) == "Slime first"
  tap_with_second_finger(tab, "Back to the tank")
  expect chosen(tab) == "Figure-eight"
}
