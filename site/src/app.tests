import test_tabs { BrowserTab, becomes_true, css, open_tab, wait }

with test_tabs

const tank = "#tank"

// The hagfish starts stretched across the tank, and these pixels are on it.
const tail = (265.0, 290.0)
const neck = (940.0, 290.0)

// A low frame rate makes a whole escape quick to test.
fn open_exhibit() -> BrowserTab {
  tab = open_tab("/")
  tab.set_frame_rate(20)
  wait(100ms)
  tab
}

fn tap(tab: BrowserTab, spot: (F64, F64)) {
  tab.point_at(css(tank), spot.0, spot.1)
  tab.pointer_down()
  tab.pointer_up()
}

fn headline(tab: BrowserTab) -> Text { tab.texts(css("footer h2")).join("") }

fn comes_to(tab: BrowserTab, words: Str) -> Bool { becomes_true(12s, () => headline(tab) == words) }

fn listed_crossings(tab: BrowserTab) -> Text { tab.texts(css(".crossings li")).join(", ") }

test "the page opens on a tank, and says what to do" {
  tab = open_exhibit()
  expect headline(tab) == "Go on, grab it"
  water = tab.color_at(css("#scenery"), 640.0, 100.0)
  expect water.a == 255 and water.b > water.r
}

test "a tap leads to a whole escape, and the crossings stay the same all the way" {
  set_time_limit(2m)
  tab = open_exhibit()
  tap(tab, neck)
  expect headline(tab) == "Slime first"
  expect comes_to(tab, "Tying an overhand knot")
  expect comes_to(tab, "Sliding the knot along")
  while headline(tab) != "Slipping the knot off" {
    expect listed_crossings(tab) == "over 1, under 2, over 3, under 1, over 2, under 3"
    wait(200ms)
  }

  expect comes_to(tab, "It got away")
  expect listed_crossings(tab) == ""
}

test "held by the tail, it says why there's no knot yet" {
  tab = open_exhibit()
  tap(tab, tail)
  expect comes_to(tab, "No room for a knot")
  expect tab.has_text(css(".commentary"), "A knot takes 26 cm")
}

test "a press on open water takes hold of nothing" {
  tab = open_exhibit()
  tap(tab, (640.0, 120.0))
  expect headline(tab) == "Go on, grab it"
}

test "an interrupted touch lets go" {
  tab = open_exhibit()
  tab.finger_down(css(tank), neck.0, neck.1)
  wait(100ms)
  expect headline(tab) == "Slime first"
  tab.cancel_touch()
  expect headline(tab) == "Limp, and covered in slime"
}

test "the ruler shows the grip, the free tail, the knot and the slime" {
  set_time_limit(2m)
  tab = open_exhibit()
  expect tab.texts(css(".ruler output")) == ["60 cm"]
  expect tab.texts(css(".need.fits")) == ["overhand, 26 cm", "figure-eight, 35 cm"]
  tap(tab, tail)
  expect tab.count(css(".need.fits")) == 0

  // It stops backing through the hand as soon as 35 beads are free.
  expect comes_to(tab, "Tying an overhand knot")
  expect tab.texts(css(".ruler output")) == ["26 cm"]
  expect tab.texts(css(".need.fits")) == ["overhand, 26 cm"]
  expect tab.attribute(css(".grip"), "transform") == "translate(35 0)"
  expect tab.count(css(".slime")) > 20

  expect comes_to(tab, "Levering itself free")
  expect tab.attribute(css(".knot"), "x") == "0" and tab.attribute(css(".knot"), "width") == "35"
  expect tab.count(css(".slime")) == 0
}
