// What's painted in the tank, read back from its pixels.
import test_tabs { BrowserTab, TestColor, css, open_tab, wait }
import ./page_helpers {
  badges, comes_to, hold_in_the_open, is_pinched_at, is_skin, neck, open_exhibit, tank,
}

with test_tabs

test "the body is drawn where it's dragged to, beside the thumb" {
  tab = open_exhibit()
  tab.point_at(css(tank), neck.0, neck.1)
  tab.pointer_down()
  expect not is_skin(tab.color_at(css(tank), 682.0, 120.0))
  tab.point_at(css(tank), 700.0, 110.0)
  wait(1.2s)
  expect is_pinched_at(tab, 700.0, 110.0)
  expect [105.0, 115.0, 125.0, 135.0].any(y => is_skin(tab.color_at(css(tank), 682.0, y)))
}

fn red_at(tab: BrowserTab, x: Int, y: Int) -> Int { tab.color_at(css(tank), F64(x), F64(y)).r }

// Where this row of pixels brightens most, as it goes from a strand behind to the fold in front.
fn edge_of_fold(tab: BrowserTab, y: Int) -> Int {
  columns = List.filled_by(28, index => 384 + index)
  columns.max_by(x => red_at(tab, x + 1, y) - red_at(tab, x - 1, y)) else panic("there are columns")
}

test "draped so that it doubles back toward the glass, it has a round fold with a shadow round it" {
  set_time_limit(2m)

  // This fold needs the browser's usual frame rate, which `open_exhibit` lowers.
  tab = open_tab("/")
  wait(50ms)
  tab.point_at(css(tank), 630.0, 325.0)
  tab.pointer_down()
  tab.point_at(css(tank), 440.0, 330.0)
  wait(1s)
  tab.pointer_up()
  wait(3s)

  // The fold points left. If the physics changes, take a screenshot here to find it again.
  (top, tip, bottom) = (edge_of_fold(tab, 400), edge_of_fold(tab, 410), edge_of_fold(tab, 420))
  expect (top + bottom) / 2 - tip >= 3
  expect red_at(tab, tip - 2, 410) < red_at(tab, tip - 10, 410) - 30
}

test "a stretched body casts no shadow on open water" {
  tab = open_exhibit()
  for button in ["Hold its head", "Hold its tail"] { tab.click(button) }
  wait(1.4s)

  // Each column crosses the body. All else that's drawn there is slime or snow, which are pale.
  for x in [380.0, 640.0, 940.0] {
    column = List.filled_by(110, step => tab.color_at(css(tank), x, 240.0 + 2.0 * F64(step)))
    expect column.any(color => color.a == 255)
    expect not column.any(color => color.a > 20 and color.r < 55)
  }
}

// How many pixels of a coarse grid, round and below a hand that's in the open, have a color that
// passes the test.
fn count_pixels(tab: BrowserTab, matches: fn(TestColor) -> Bool) -> Int {
  var count = 0
  for x in 520..820 by 14 {
    for y in 130..400 by 14 {
      if matches(tab.color_at(css(tank), F64(x), F64(y))) { count += 1 }
    }
  }

  count
}

fn is_haze(color: TestColor) -> Bool { 0 < color.a < 200 and color.g > 200 and color.b > 200 }

test "slime is drawn in the water, and the crossings are numbered unless that's turned off" {
  set_time_limit(3m)
  tab = open_exhibit()
  expect count_pixels(tab, is_haze) < 5
  hold_in_the_open(tab)
  expect comes_to(tab, "Levering itself free")
  tab.press_in("Pause", "enter")
  wait(100ms)
  expect count_pixels(tab, is_haze) > 30
  expect count_pixels(tab, color => color == badges[1]) > 0
  tab.press_in("Numbers", "enter")
  wait(100ms)
  expect count_pixels(tab, color => badges.has(color)) == 0
}
