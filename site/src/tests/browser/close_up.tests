// The close-up, on the page.
import test_tabs { BoundingBox, BrowserTab, TestColor, css, wait }
import ./page_helpers {
  badge, badges, comes_to, headline, is_on, is_skin, open_exhibit, sideways, tank, upright,
}

with test_tabs

const close_up = "#close-up"

const rubber = TestColor { r: 227, g: 176, b: 67, a: 255 }

fn paused_levering(window: (Int, Int)) -> BrowserTab {
  tab = open_exhibit(window: window)
  tab.click("Hold its middle")
  expect comes_to(tab, "Levering itself free")
  wait(500ms)
  tab.click("Pause")
  wait(100ms)
  tab
}

fn grid_of(tab: BrowserTab) -> List<TestColor> {
  var colors = List<TestColor>()
  for x in 5..190 by 12 {
    for y in 5..190 by 12 { colors.push(tab.color_at(css(close_up), F64(x), F64(y))) }
  }

  colors
}

// The knot and the pinch at that moment on an upright phone. If the physics changes, take a
// screenshot to find them again.
const knot_and_pinch = BoundingBox { x: 172.0, y: 195.0, width: 52.0, height: 68.0 }

test "the close-up shows a levering knot, the fingers and the numbers, and covers none of them" {
  set_time_limit(3m)
  tab = paused_levering(upright)
  box = tab.bounding_box(css(close_up))
  expect box.width == 190.0 and box.height == 190.0
  expect is_skin(tab.color_at(css(tank), 195.0, 218.0)) and not box.overlaps(knot_and_pinch)
  expect not tab.bounding_boxes(css("button")).any(button => button.overlaps(box))
  colors = grid_of(tab)
  expect badges.all(badge => colors.has(badge)) and colors.has(rubber)
  expect colors.count(is_skin) > 60

  tab.click("Numbers")
  wait(100ms)
  plain = grid_of(tab)
  expect not badges.any(badge => plain.has(badge)) and plain.has(rubber)

  // It's the tank's own knot, strand for strand. Even two pixels out, they differ far more.
  expect mismatch(tab, 196.4, 232.5) < 15 and mismatch(tab, 198.4, 232.5) > 25

  tab.press_in("Close-up", "enter")
  wait(100ms)
  expect not tab.is_visible(css(close_up))
}

// How far the close-up's colors are from the tank's, on average, at the places that would match if
// its middle were at this pixel of an upright tank.
fn mismatch(tab: BrowserTab, x: F64, y: F64) -> Int {
  zoom = (190.0 / 172.0) / 0.4893
  var total = 0, count = 0
  for across in -20..=20 by 4 {
    for down in -20..=20 by 4 {
      small = tab.color_at(css(tank), x + F64(across), y + F64(down))
      large = tab.color_at(css(close_up), 95.0 + zoom * F64(across), 95.0 + zoom * F64(down))
      if small.a < 255 and large.a < 255 { continue }
      total += (small.r * small.a - large.r * large.a).abs() / 255
      count += 1
    }
  }

  total / count
}

test "it shows only while there's a knot, live or in a replay, with all of the screen's pixels" {
  set_time_limit(3m)
  tab = open_exhibit(window: sideways)
  tab.resize(800, 390, pixel_ratio: 3.0)
  tab.set_frame_rate(5)
  tab.click("Hold its head")
  wait(1s)
  expect is_on(tab, "Close-up") and not tab.is_visible(css(close_up))
  expect comes_to(tab, "Tying an overhand knot")
  wait(400ms)
  side = tab.bounding_box(css(close_up)).width
  expect tab.attribute(css(close_up), "width") == (3.0 * side).to_fixed(0)

  tab.click("Watch again")
  wait(400ms)
  expect headline(tab) == "Slime first" and not tab.is_visible(css(close_up))
  tab.click("Next")
  wait(400ms)
  box = tab.bounding_box(css(close_up))
  expect not tab.bounding_boxes(css("button, input, .replay-badge"))
    .any(other => other.overlaps(box))
}

test "a press on the close-up takes hold of the body beneath it" {
  set_time_limit(2m)
  tab = paused_levering(upright)
  box = tab.bounding_box(css(close_up))
  across = List.filled_by(36, step => 5.0 + 5.0 * F64(step))
  x = across.first_where(x => is_skin(tab.color_at(css(tank), box.x + x, box.y + 20.0)))
    else panic("the head hangs behind the close-up")
  tab.point_at(css(tank), box.x + x, box.y + 20.0)
  tab.pointer_down()
  expect tab.count(css(".grip")) == 2

  // It then gets out of the way of that pinch.
  wait(100ms)
  pinch = BoundingBox { x: box.x + x - 5.0, y: box.y + 15.0, width: 10.0, height: 10.0 }
  expect not tab.bounding_box(css(close_up)).overlaps(pinch)
}
