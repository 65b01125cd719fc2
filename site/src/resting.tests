// A resting hagfish is clear of the controls, and can be grabbed anywhere.
import random
import test_tabs { BoundingBox, BrowserTab, becomes_true, css, wait }
import ./page_helpers {
  comes_to, headline, is_on, open_exhibit, sideways, tank, tap, turn, upright,
}
import ./tank as tanks { Tank }

with test_tabs

fn is_body(tab: BrowserTab, x: F64, y: F64) -> Bool {
  color = tab.color_at(css(tank), x, y)
  color.a == 255 and color.r > color.g
}

// The lowest pixel of the body, which is the nearest to the buttons, in columns across the picture.
fn belly(tab: BrowserTab) -> List<(F64, F64)> {
  picture = tab.bounding_box(css(tank))
  heights = List.filled_by(60, step => picture.height * (0.92 - 0.008 * F64(step)))
  columns = List.filled_by(32, step => picture.width * (F64(step) + 0.5) / 32.0)
  columns.filter_map(x => heights.first_where(y => is_body(tab, x, y)).map(y => (x, y)))
}

fn expect_grabs_all_along(tab: BrowserTab, has_touch: Bool) {
  spots = belly(tab)
  expect spots.size >= 5
  controls = tab.bounding_boxes(css(".controls .group, .corner > button"))
  for (x, y) in spots {
    expect not controls.any(box => box.overlaps(BoundingBox { x, y, width: 1.0, height: 1.0 }))
    if has_touch {
      tab.finger_down(css(tank), x, y)
      tab.finger_up()
    } else {
      tap(tab, (x, y))
    }

    expect tab.count(css(".grip")) == 1
    expect not is_on(tab, "Pause") and not is_on(tab, "Slow motion")
    tab.click("Let go")
  }
}

test "on a sideways phone it can be tapped all along, at first and after an escape" {
  set_time_limit(4m)
  (window, has_touch) = each((sideways, true), ((844, 340), true), (sideways, false))
  tab = open_exhibit(window: window, has_touch: has_touch)
  wait(14s)
  expect_grabs_all_along(tab, has_touch)

  tab.click("Hold its head")
  expect comes_to(tab, "Sliding the knot along") and comes_to(tab, "It got away")
  wait(12s)
  expect headline(tab) == "It got away"
  expect_grabs_all_along(tab, has_touch)
}

// The water in which it can lie, which is as high as it could reach from the top of the rocks.
fn where_it_rests(tab: BrowserTab) -> BoundingBox {
  picture = tab.bounding_box(css(tank))
  framing = Tank.shaped(picture.width / picture.height).framed_in(picture.width, picture.height)
  height = 300.0 * framing.scale
  BoundingBox { ..picture, y: picture.y + framing.origin.y - height, height }
}

test "in a window of any size, no control is in the water where it rests" {
  set_time_limit(5m)
  has_touch = each(false, true)
  tab = open_exhibit(window: upright, has_touch: has_touch)
  tab.set_frame_rate(5)

  // With or without an upright tank to replay.
  if each(false, true) {
    tab.click("Hold its head")
    expect comes_to(tab, "Tying an overhand knot")
    tab.click("Let go")
    expect becomes_true(1m, () => tab.count(css(".knot")) == 0)
  }

  // A browser gives a finger's tap to a button that it misses by up to this many pixels.
  margin = if has_touch { 16.0 } else { 0.0 }
  tab.click("Pause")
  var rng = random.new(1), windows: List<(Int, Int)> = [sideways, (844, 340), (568, 320)]
  for _ in 0..60 { windows.push((320 + rng.below(1100), 320 + rng.below(600))) }
  for window in windows {
    turn(tab, window)
    water = where_it_rests(tab)
    clear = BoundingBox { ..water, height: water.height + margin }
    controls = tab.bounding_boxes(css(".controls .group, button"))
    expect not controls.any(control => control.overlaps(clear))
    expect controls.all(control => control.y + control.height <= F64(window.1))
  }
}
