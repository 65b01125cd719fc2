// What the page's tests share.
import test_tabs { BrowserTab, TestColor, becomes_true, css, open_blank_tab, wait }

pub const tank = "#tank"

// The hagfish starts stretched across the tank, and these pixels are on it.
pub const tail = (265.0, 290.0)
pub const neck = (940.0, 290.0)

pub const open_water = (640.0, 120.0)

pub const wide = (1280, 800)

// With a mouse, these have pictures of 390 by 564 and of 800 by 290.
pub const upright = (390, 836)
pub const sideways = (800, 390)

// The page loads in a window of this size. A low frame rate makes a whole escape quick to test.
pub fn open_exhibit(
  window: (Int, Int) = wide,
  has_touch: Bool = false,
  wants_less_motion: Bool = false,
) -> BrowserTab {
  tab = open_blank_tab()
  if has_touch { tab.add_touch_screen() }
  if wants_less_motion { tab.set_reduced_motion(true) }
  tab.resize(window.0, window.1)
  tab.visit("/")
  tab.set_frame_rate(20)
  wait(100ms)
  tab
}

pub fn turn(tab: BrowserTab, window: (Int, Int)) {
  tab.resize(window.0, window.1)
  wait(200ms)
}

// Clicks whatever is this many pixels from the top left corner of the tank, or of another element.
pub fn tap(tab: BrowserTab, spot: (F64, F64), within: Str = tank) {
  tab.point_at(css(within), spot.0, spot.1)
  tab.pointer_down()
  tab.pointer_up()
}

pub fn headline(tab: BrowserTab) -> Text { tab.texts(css("footer h2")).join("") }

pub fn comes_to(tab: BrowserTab, words: Str) -> Bool {
  becomes_true(12s, () => headline(tab) == words)
}

pub fn listed_crossings(tab: BrowserTab) -> Text { tab.texts(css(".crossings li")).join(", ") }

pub fn score(tab: BrowserTab) -> Text { tab.texts(css("hgroup p")).join("") }

pub fn is_on(tab: BrowserTab, toggle: Str) -> Bool {
  pressed = tab.attribute(toggle, "aria-pressed")
  expect pressed == "true" or pressed == "false"
  pressed == "true"
}

pub fn chosen(tab: BrowserTab) -> Text { tab.texts(css("#knot .chosen")).join("") }

pub fn choose(tab: BrowserTab, choice: Str) {
  tab.click("Knot")
  tab.click(css("[role=option]", text: choice))
}

pub fn hands_on(tab: BrowserTab, bead: Int) -> Int {
  tab.count(css(".grip[transform='translate({bead} 0)']"))
}

pub fn expect_on_screen(tab: BrowserTab, selector: Str, window: (Int, Int)) {
  boxes = tab.bounding_boxes(css(selector))
  expect not boxes.is_empty()
  for box in boxes {
    expect box.width > 0.0 and box.x >= 0.0 and box.x + box.width <= F64(window.0)
    expect box.height > 0.0 and box.y >= 0.0 and box.y + box.height <= F64(window.1)
  }
}

// A coarse grid of both canvases' pixels, on an upright phone.
pub fn upright_picture(tab: BrowserTab) -> List<TestColor> {
  var colors = List<TestColor>()
  for layer in [tank, "#scenery"] {
    for x in 5..390 by 30 {
      for y in 5..560 by 30 { colors.push(tab.color_at(css(layer), F64(x), F64(y))) }
    }
  }

  colors
}

// The tank's scenery is opaque, and the wall beside its frame isn't.
pub fn is_in_tank(tab: BrowserTab, x: F64, y: F64) -> Bool {
  tab.color_at(css("#scenery"), x, y).a == 255
}

pub fn tank_fills_window(tab: BrowserTab) -> Bool {
  box = tab.bounding_box(css(tank))
  is_in_tank(tab, 2.0, 2.0) and is_in_tank(tab, box.width - 2.0, box.height - 2.0)
}

// The colors of the crossings' numbers 1, 2 and 3.
pub const badges = [
  TestColor { r: 143, g: 227, b: 212, a: 255 },
  TestColor { r: 255, g: 217, b: 138, a: 255 },
  TestColor { r: 185, g: 195, b: 255, a: 255 },
]

pub fn is_skin(color: TestColor) -> Bool {
  color.a == 255 and color.r > color.g + 20 and color.b > color.g - 10
}

// Whether a glove's thumb is drawn for a pinch at this pixel.
pub fn is_pinched_at(tab: BrowserTab, x: F64, y: F64) -> Bool {
  thumb = tab.color_at(css(tank), x + 3.0, y - 2.0)
  thumb.a == 255 and thumb.g > thumb.b + 50
}

pub fn badge(tab: BrowserTab) -> Text { tab.texts(css(".replay-badge")).join("").lower_ascii() }

pub fn let_it_escape(tab: BrowserTab) {
  tab.click("Hold its head")
  wait(15s)
}

// Drags the neck to a spot in open water, and keeps hold of it there.
pub fn hold_in_the_open(tab: BrowserTab) {
  tab.point_at(css(tank), neck.0, neck.1)
  tab.pointer_down()
  tab.point_at(css(tank), 700.0, 200.0)
}
