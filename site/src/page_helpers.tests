// What the page's tests share.
import test_tabs { BrowserTab, TestColor, becomes_true, css, open_blank_tab, open_tab, wait }

pub const tank = "#tank"

// The hagfish starts stretched across the tank, and these pixels are on it.
pub const tail = (265.0, 290.0)
pub const neck = (940.0, 290.0)

// With a mouse, these have pictures of 390 by 564 and of 800 by 290.
pub const upright = (390, 836)
pub const sideways = (800, 390)

// A low frame rate makes a whole escape quick to test.
pub fn open_exhibit() -> BrowserTab {
  tab = open_tab("/")
  tab.set_frame_rate(20)
  wait(100ms)
  tab
}

pub fn turn(tab: BrowserTab, window: (Int, Int)) {
  tab.resize(window.0, window.1)
  wait(200ms)
}

pub fn open_phone(window: (Int, Int)) -> BrowserTab {
  tab = open_exhibit()
  turn(tab, window)
  tab
}

// The page loads in a window of this size.
pub fn open_device(window: (Int, Int), has_touch: Bool) -> BrowserTab {
  tab = open_blank_tab()
  if has_touch { tab.add_touch_screen() }
  tab.resize(window.0, window.1)
  tab.visit("/")
  tab.set_frame_rate(20)
  wait(100ms)
  tab
}

pub fn tap(tab: BrowserTab, spot: (F64, F64)) {
  tab.point_at(css(tank), spot.0, spot.1)
  tab.pointer_down()
  tab.pointer_up()
}

pub fn headline(tab: BrowserTab) -> Text { tab.texts(css("footer h2")).join("") }

pub fn comes_to(tab: BrowserTab, words: Str) -> Bool {
  becomes_true(12s, () => headline(tab) == words)
}

pub fn listed_crossings(tab: BrowserTab) -> Text { tab.texts(css(".crossings li")).join(", ") }

pub fn score(tab: BrowserTab) -> Text { tab.texts(css("hgroup p")).join("") }

pub fn is_on(tab: BrowserTab, toggle: Str) -> Bool {
  tab.attribute(toggle, "aria-pressed") == "true"
}

pub fn chosen(tab: BrowserTab) -> Text { tab.texts(css("#knot .chosen")).join("") }

pub fn choose(tab: BrowserTab, choice: Str) {
  tab.click("Knot")
  tab.click(css("[role=option]", text: choice))
}

pub fn hands_on(tab: BrowserTab, bead: Int) -> Int {
  tab.count(css(".grip[transform='translate({bead} 0)']"))
}

pub fn expect_on_screen(tab: BrowserTab, selector: Str, window: (Int, Int)) {
  boxes = tab.bounding_boxes(css(selector))
  expect not boxes.is_empty()
  for box in boxes {
    expect box.width > 0.0 and box.x >= 0.0 and box.x + box.width <= F64(window.0)
    expect box.height > 0.0 and box.y >= 0.0 and box.y + box.height <= F64(window.1)
  }
}

// A coarse grid of both canvases' pixels, on an upright phone.
pub fn upright_picture(tab: BrowserTab) -> List<TestColor> {
  var colors = List<TestColor>()
  for layer in [tank, "#scenery"] {
    for x in 5..390 by 30 {
      for y in 5..560 by 30 { colors.push(tab.color_at(css(layer), F64(x), F64(y))) }
    }
  }

  colors
}

// The tank's scenery is opaque, and the wall beside its frame isn't.
pub fn is_in_tank(tab: BrowserTab, x: F64, y: F64) -> Bool {
  tab.color_at(css("#scenery"), x, y).a == 255
}

pub fn tank_fills_window(tab: BrowserTab) -> Bool {
  box = tab.bounding_box(css(tank))
  is_in_tank(tab, 2.0, 2.0) and is_in_tank(tab, box.width - 2.0, box.height - 2.0)
}

// This is the color of the number 2.
pub fn is_badge(color: TestColor) -> Bool { color == TestColor { r: 255, g: 217, b: 138, a: 255 } }
