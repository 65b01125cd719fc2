// In any window, everything fits, and the controls are clear of the hagfish.
import random
import test_tabs { BoundingBox, BrowserTab, becomes_true, css, wait }
import ./page_helpers {
  badge, comes_to, expect_on_screen, headline, is_on, open_exhibit, sideways, tank, tap, turn,
  upright,
}
import ../../tank as tanks { Tank }

with test_tabs

test "it fits a phone, upright or on its side" {
  tab = open_exhibit()
  for (width, height) in [(360, 740), (800, 380)] {
    tab.resize(width, height)
    wait(200ms)
    expect not tab.overflows_horizontally(css("html"))
    placard = tab.bounding_box(css("main > footer"))
    expect placard.y + placard.height <= F64(height) + 1.0
  }
}

test "on a phone, either way up, the list of crossings shows beside all of the placard's words" {
  set_time_limit(2m)
  window = each(upright, sideways)
  tab = open_exhibit(window: window)
  expect_on_screen(tab, ".commentary p, .crossings p", window)
  tab.click("Hold its head")
  expect comes_to(tab, "Sliding the knot along")
  expect tab.count(css(".crossings li")) == 6
  expect_on_screen(tab, ".commentary p, .crossings li", window)
}

test "on an upright phone, the ruler's labels are large enough to read, and clear of a grip's mark" {
  tab = open_exhibit(window: upright)
  tab.click("Hold its middle")
  expect_on_screen(tab, ".need .words", upright)
  for label in tab.bounding_boxes(css(".need .words")) {
    expect label.height >= 14.0 and label.width >= 80.0
    expect not label.overlaps(tab.bounding_box(css(".grip")))
  }
}

test "every control fits, live and in a replay, and the picture and Watch again are the same in both" {
  set_time_limit(3m)
  tab = open_exhibit(has_touch: each(false, true))
  tab.click("Hold its head")
  wait(2s)
  tab.click("Pause")
  for window in [
    upright,
    sideways,
    (844, 340),
    (360, 740),
    (620, 360),
    (780, 900),
    (1030, 700),
    (1140, 700),
    (1280, 800),
  ] {
    turn(tab, window)
    (picture, again) = (tab.bounding_box(css(tank)), tab.bounding_box("Watch again"))
    for button in ["Watch again", "Back to the tank"] {
      tab.click(button)
      expect tab.bounding_box(css(tank)) == picture and tab.bounding_box("Watch again") == again
      expect_on_screen(tab, "button, input", window)
      boxes = tab.bounding_boxes(css("button, input, hgroup p, .replay-badge, footer h2"))
      expect boxes.all(box => boxes.count(other => other.overlaps(box)) == 1)
      if button == "Watch again" { expect tab.bounding_box(css(".track")).width > 90.0 }
    }
  }
}

test "About fits a phone during a replay, and Escape there leaves the replay be" {
  set_time_limit(2m)
  tab = open_exhibit(window: upright)
  tab.click("Hold its head")
  wait(2s)
  for button in ["Watch again", "About"] { tab.click(button) }
  expect not tab.overflows_horizontally(css("dialog")) and tab.is_visible("Back to the replay")
  tab.press("escape")
  expect tab.count(css("dialog")) == 0 and badge(tab) != ""
}

fn is_body(tab: BrowserTab, x: F64, y: F64) -> Bool {
  color = tab.color_at(css(tank), x, y)
  color.a == 255 and color.r > color.g
}

// The lowest pixel of the body, which is the nearest to the buttons, in columns across the picture.
fn belly(tab: BrowserTab) -> List<(F64, F64)> {
  picture = tab.bounding_box(css(tank))
  heights = List.filled_by(60, step => picture.height * (0.92 - 0.008 * F64(step)))
  columns = List.filled_by(32, step => picture.width * (F64(step) + 0.5) / 32.0)
  columns.filter_map(x => heights.first_where(y => is_body(tab, x, y)).map(y => (x, y)))
}

fn expect_grabs_all_along(tab: BrowserTab, has_touch: Bool) {
  spots = belly(tab)
  expect spots.size >= 5
  controls = tab.bounding_boxes(css(".controls .group, .corner > button"))
  for (x, y) in spots {
    expect not controls.any(box => box.overlaps(BoundingBox { x, y, width: 1.0, height: 1.0 }))
    if has_touch {
      tab.finger_down(css(tank), x, y)
      tab.finger_up()
    } else {
      tap(tab, (x, y))
    }

    expect tab.count(css(".grip")) == 1
    expect not is_on(tab, "Pause") and not is_on(tab, "Slow motion")
    tab.click("Let go")
  }
}

test "on a sideways phone it can be tapped all along, at first and after an escape" {
  set_time_limit(4m)
  (window, has_touch) = each((sideways, true), ((844, 340), true), (sideways, false))
  tab = open_exhibit(window: window, has_touch: has_touch)
  wait(14s)
  expect_grabs_all_along(tab, has_touch)

  tab.click("Hold its head")
  expect comes_to(tab, "Sliding the knot along") and comes_to(tab, "It got away")
  wait(12s)
  expect headline(tab) == "It got away"
  expect_grabs_all_along(tab, has_touch)
}

// The water in which it can lie, which is as high as it could reach from the top of the rocks.
fn where_it_rests(tab: BrowserTab) -> BoundingBox {
  picture = tab.bounding_box(css(tank))
  framing = Tank.shaped(picture.width / picture.height).framed_in(picture.width, picture.height)
  height = 300.0 * framing.scale
  BoundingBox { ..picture, y: picture.y + framing.origin.y - height, height }
}

fn expect_controls_clear(tab: BrowserTab, window: (Int, Int), has_touch: Bool) {
  (width, height) = window
  is_large = (width > 768 and height >= 736) or (width > 992 and height >= 560)
  picture = tab.bounding_box(css(tank))
  are_on_picture = tab.bounding_boxes(css(".controls .group")).any(group => group.overlaps(picture))
  expect are_on_picture == (is_large and not has_touch)

  // A browser gives a finger's tap to a button that it misses by up to this many pixels.
  margin = if has_touch { 16.0 } else { 0.0 }
  water = where_it_rests(tab)
  clear = BoundingBox { ..water, height: water.height + margin }
  controls = tab.bounding_boxes(css(".controls .group, button"))
  expect not controls.any(control => control.overlaps(clear))
  expect controls.all(control => control.y + control.height <= F64(height))
}

test "in a window of any size, no control is in the water where it rests" {
  set_time_limit(5m)
  has_touch = each(false, true)
  tab = open_exhibit(window: upright, has_touch: has_touch)
  tab.set_frame_rate(5)

  // With or without an upright tank to replay.
  if each(false, true) {
    tab.click("Hold its head")
    expect comes_to(tab, "Tying an overhand knot")
    tab.click("Let go")
    expect becomes_true(1m, () => tab.count(css(".knot")) == 0)
  }

  tab.click("Pause")
  var rng = random.new(1), windows: List<(Int, Int)> = [sideways, (844, 340), (568, 320)]

  // These have the thinnest sand that the controls ever lie on.
  windows.extend([(769, 736), (993, 560)])
  for _ in 0..60 { windows.push((320 + rng.below(1100), 320 + rng.below(600))) }
  for window in windows + [upright] {
    turn(tab, window)
    expect_controls_clear(tab, window, has_touch)
  }

  // A tank that keeps its upright shape is no more covered than one that fills the window.
  tab.click("Hold its head")
  turn(tab, sideways)
  expect_controls_clear(tab, sideways, has_touch)
}
