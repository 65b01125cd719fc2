import test_tabs { BrowserTab, TestColor, becomes_true, css, open_tab, wait }
import ./tests/browser/page_helpers {
  badges, comes_to, hands_on, headline, is_on, is_pinched_at, is_skin, listed_crossings, neck,
  open_exhibit, score, tail, tank, tap, upright,
}

with test_tabs

test "the page opens on a tank, and says what to do" {
  tab = open_exhibit()
  expect headline(tab) == "Go on, grab it"
  water = tab.color_at(css("#scenery"), 640.0, 100.0)
  expect water.a == 255 and water.b > water.r
}

test "a tap leads to a whole escape, and the crossings stay the same all the way" {
  set_time_limit(2m)
  tab = open_exhibit()
  tap(tab, neck)
  expect headline(tab) == "Slime first"
  expect comes_to(tab, "Tying an overhand knot")
  expect comes_to(tab, "Sliding the knot along")
  while headline(tab) != "Slipping the knot off" {
    expect listed_crossings(tab) == "over 1, under 2, over 3, under 1, over 2, under 3"
    wait(200ms)
  }

  expect comes_to(tab, "It got away")
  expect listed_crossings(tab) == ""
}

test "a plain escape is never called a tangle, even just after the knot slips off" {
  set_time_limit(2m)
  tab = open_exhibit()
  tab.click("Hold its head")
  always(
    () => headline(tab) != "In a tangle",
    () => {
      expect comes_to(tab, "It got away")
      wait(2s)
    },
  )

  expect tab.has_text(css(".crossings"), "None just now")
}

test "held by the tail, it says why there's no knot yet" {
  tab = open_exhibit()
  tap(tab, tail)
  expect comes_to(tab, "No room for a knot")
  expect tab.has_text(css(".commentary"), "A knot takes 26 cm")
}

test "a press on open water takes hold of nothing" {
  tab = open_exhibit()
  tap(tab, (640.0, 120.0))
  expect headline(tab) == "Go on, grab it"
}

test "an interrupted touch lets go" {
  tab = open_exhibit()
  tab.finger_down(css(tank), neck.0, neck.1)
  wait(100ms)
  expect headline(tab) == "Slime first"
  tab.cancel_touch()
  expect headline(tab) == "Limp, and covered in slime"
}

test "the ruler shows the grip, the free tail, the knot and the slime" {
  set_time_limit(2m)
  tab = open_exhibit()
  expect tab.texts(css(".ruler output")) == ["60 cm"]
  expect tab.texts(css(".need.fits")) == ["overhand, 26 cm", "figure-eight, 35 cm"]
  tap(tab, tail)
  expect tab.count(css(".need.fits")) == 0

  // It stops backing through the hand as soon as 35 beads are free.
  expect comes_to(tab, "Tying an overhand knot")
  expect tab.texts(css(".ruler output")) == ["26 cm"]
  expect tab.texts(css(".need.fits")) == ["overhand, 26 cm"]
  expect tab.attribute(css(".grip"), "transform") == "translate(35 0)"
  expect tab.count(css(".slime")) > 20

  expect comes_to(tab, "Levering itself free")
  expect tab.attribute(css(".knot"), "x") == "0" and tab.attribute(css(".knot"), "width") == "35"
  expect tab.count(css(".slime")) == 0
}

test "the buttons hold it, the score counts escapes, and the second knot is a figure-eight" {
  set_time_limit(3m)
  tab = open_exhibit()
  tab.click("Hold its head")
  expect tab.texts(css(".ruler output")) == ["55 cm"]
  expect comes_to(tab, "It got away")
  expect score(tab) == "Hagfish 1, visitor 0"

  tab.click("Hold its head")
  expect comes_to(tab, "Tying a figure-eight knot")
  expect comes_to(tab, "Sliding the knot along")
  expect listed_crossings(tab)
    == "over 1, under 2, over 3, under 4, over 2, under 1, over 4, under 3"

  tab.click("About")
  tab.click("Start over")
  expect headline(tab) == "Go on, grab it"
  expect score(tab) == "Nobody holds one for long."
}

test "a hand on the tail of a half-tied knot is levered only by a new knot that has room" {
  set_time_limit(3m)
  tab = open_exhibit()
  tab.click("Hold its head")
  expect comes_to(tab, "Tying an overhand knot")
  wait(300ms)
  tab.click("Hold its tail")
  expect headline(tab) == "Your hand took the knot's room"
  expect becomes_true(2s, () => {
    expect tab.texts(css(".ruler output")) == ["6 cm"]
    headline(tab) != "Your hand took the knot's room"
  })

  expect tab.count(css(".knot")) == 0
  expect headline(tab) == "No room for a knot"
  expect comes_to(tab, "Tying an overhand knot")
  expect tab.texts(css(".ruler output")) == ["26 cm"]
  expect comes_to(tab, "Levering itself free")
  expect listed_crossings(tab) == "over 1, under 2, over 3, under 1, over 2, under 3"
  expect comes_to(tab, "It got away")
  expect score(tab) == "Hagfish 1, visitor 0"
}

test "held by the head and then the tail, it's pulled out of the first hand before it ties a knot" {
  set_time_limit(2m)
  tab = open_exhibit()
  tab.click("Hold its head")
  wait(2s)
  tab.click("Hold its tail")
  expect comes_to(tab, "No room for a knot") and tab.count(css(".grip")) == 2
  expect becomes_true(3s, () => tab.count(css(".grip")) == 1)
  expect headline(tab) == "No room for a knot" and tab.count(css(".knot")) == 0
  expect score(tab) == "Nobody holds one for long."
}

test "Let go and Escape each empty both hands" {
  tab = open_exhibit()
  for lets_go_by_key in [false, true] {
    tab.click("Hold its middle")
    tab.click("Hold its head")
    expect tab.count(css(".grip")) == 2 and tab.texts(css(".ruler output")) == ["33 cm"]
    if lets_go_by_key { tab.press("escape") } else { tab.click("Let go") }
    expect tab.count(css(".grip")) == 0
  }
}

test "the keyboard can hold the very tip of the tail, and let go with just that hand" {
  tab = open_exhibit()
  tab.click("Hold its head")
  tab.click("Hold its tail")
  tab.click("Pause")
  for _ in 0..9 { tab.press("shift+left") }
  expect tab.texts(css(".ruler output")) == ["0 cm"]
  tab.press("backspace")
  expect tab.count(css(".grip")) == 1 and tab.texts(css(".ruler output")) == ["55 cm"]
}

test "the keyboard can put either hand on any bead, and empty it, and leave the other be" {
  set_time_limit(3m)
  (switches, start, other) = each((0, 74, 8), (1, 8, 74), (2, 74, 8))
  tab = open_exhibit()
  for button in ["Hold its tail", "Hold its head", "Pause"] { tab.click(button) }
  for _ in 0..switches { tab.press("shift+up") }

  // Each way, it goes one press too far, and has to stop at the end of the body.
  for _ in 0..=start { tab.press("shift+left") }
  for bead in 0..=80 {
    expect hands_on(tab, bead) == if bead == other { 2 } else { 1 }
    tab.press("shift+right")
  }

  expect hands_on(tab, 80) == 1 and hands_on(tab, other) == 1
  tab.press("backspace")
  expect hands_on(tab, 80) == 0 and hands_on(tab, other) == 1
}

test "a pause stops it until it's grabbed, and slow motion takes four times as long" {
  set_time_limit(2m)
  tab = open_exhibit()
  tab.click("Hold its head")
  tab.click("Pause")
  wait(2s)
  expect headline(tab) == "Slime first"
  tab.click("Hold its middle")
  expect not is_on(tab, "Pause")

  tab.click("Slow motion")
  wait(5.5s)
  expect headline(tab) == "Slime first"
  wait(1s)
  expect headline(tab) == "Tying an overhand knot"
}

test "the body is drawn where it's dragged to, beside the thumb" {
  tab = open_exhibit()
  tab.point_at(css(tank), neck.0, neck.1)
  tab.pointer_down()
  expect not is_skin(tab.color_at(css(tank), 682.0, 120.0))
  tab.point_at(css(tank), 700.0, 110.0)
  wait(1.2s)
  expect is_pinched_at(tab, 700.0, 110.0)
  expect [105.0, 115.0, 125.0, 135.0].any(y => is_skin(tab.color_at(css(tank), 682.0, y)))
}

fn red_at(tab: BrowserTab, x: Int, y: Int) -> Int { tab.color_at(css(tank), F64(x), F64(y)).r }

// Where this row of pixels brightens most, as it goes from a strand behind to the fold in front.
fn edge_of_fold(tab: BrowserTab, y: Int) -> Int {
  columns = List.filled_by(28, index => 384 + index)
  columns.max_by(x => red_at(tab, x + 1, y) - red_at(tab, x - 1, y)) else panic("there are columns")
}

test "draped so that it doubles back toward the glass, it has a round fold with a shadow round it" {
  set_time_limit(2m)
  tab = open_tab("/")
  wait(50ms)
  tab.point_at(css(tank), 630.0, 325.0)
  tab.pointer_down()
  tab.point_at(css(tank), 440.0, 330.0)
  wait(1s)
  tab.pointer_up()
  wait(3s)

  // The fold points left. If the physics changes, take a screenshot here to find it again.
  (top, tip, bottom) = (edge_of_fold(tab, 400), edge_of_fold(tab, 410), edge_of_fold(tab, 420))
  expect (top + bottom) / 2 - tip >= 3
  expect red_at(tab, tip - 2, 410) < red_at(tab, tip - 10, 410) - 30
}

test "a stretched body casts no shadow on open water" {
  tab = open_exhibit()
  for button in ["Hold its head", "Hold its tail"] { tab.click(button) }
  wait(1.4s)

  // Each column crosses the body. All else that's drawn there is slime or snow, which are pale.
  for x in [380.0, 640.0, 940.0] {
    column = List.filled_by(110, step => tab.color_at(css(tank), x, 240.0 + 2.0 * F64(step)))
    expect column.any(color => color.a == 255)
    expect not column.any(color => color.a > 20 and color.r < 55)
  }
}

// Drags the neck to a spot in open water, and keeps hold of it there.
fn hold_in_the_open(tab: BrowserTab) {
  tab.point_at(css(tank), neck.0, neck.1)
  tab.pointer_down()
  tab.point_at(css(tank), 700.0, 200.0)
}

// How many pixels of a coarse grid, round and below that spot, have a color that passes the test.
fn count_pixels(tab: BrowserTab, matches: fn(TestColor) -> Bool) -> Int {
  var count = 0
  for x in 520..820 by 14 {
    for y in 130..400 by 14 {
      if matches(tab.color_at(css(tank), F64(x), F64(y))) { count += 1 }
    }
  }

  count
}

fn is_haze(color: TestColor) -> Bool { 0 < color.a < 200 and color.g > 200 and color.b > 200 }

test "slime is drawn in the water, and the crossings are numbered unless that's turned off" {
  set_time_limit(3m)
  tab = open_exhibit()
  expect count_pixels(tab, is_haze) < 5
  hold_in_the_open(tab)
  expect comes_to(tab, "Levering itself free")
  tab.press_in("Pause", "enter")
  wait(100ms)
  expect count_pixels(tab, is_haze) > 30
  expect count_pixels(tab, color => color == badges[1]) > 0
  tab.press_in("Numbers", "enter")
  wait(100ms)
  expect count_pixels(tab, color => badges.has(color)) == 0
}

test "each arrow key moves the hand its own way" {
  set_time_limit(2m)
  tab = open_exhibit()
  hold_in_the_open(tab)
  wait(1s)

  // A step of 60 units is 56 pixels in this window.
  for (key, x, y) in [
    ("up", 700.0, 144.0), ("left", 644.0, 144.0), ("down", 644.0, 200.0), ("right", 700.0, 200.0),
  ] {
    tab.press(key)
    wait(400ms)
    expect is_pinched_at(tab, x, y)
  }
}

test "in a tangle, the placard says that it's an accident and lists no crossings" {
  set_time_limit(2m)
  tab = open_exhibit(window: upright)

  // These steps were searched for, so if the physics changes, search again. At this rate, each
  // frame is exactly the longest that the page plays.
  tab.set_frame_rate(10)
  wait(200ms)
  for button in ["About", "Start over"] { tab.click(button) }
  for (frames, button, keys) in [
    (22, "Hold its head", [("left", 3), ("down", 8)]),
    (30, "Hold its tail", [("right", 7), ("down", 9)]),
  ] {
    wait(100ms * frames)
    tab.click(button)
    for (key, times) in keys {
      for _ in 0..times { tab.press(key) }
    }
  }

  expect comes_to(tab, "In a tangle") and tab.count(css(".grip")) > 0
  expect tab.has_text(css(".commentary"), "This knot is an accident, and not one that it tied.")
  expect tab.texts(css(".crossings p")) == ["A tangle's crossings aren't listed."]
  expect not tab.is_visible(css("#close-up"))

  expect becomes_true(3s, () => headline(tab) != "In a tangle")
  expect tab.has_text(css(".crossings"), "None just now")
}

test "with its knot jammed round its own neck, it still gets free and clean" {
  set_time_limit(5m)
  tab = open_exhibit(window: (800, 1000))

  // At this rate, each frame is exactly the longest that the page plays.
  tab.set_frame_rate(10)
  wait(200ms)
  for button in ["Pause", "About", "Start over", "Pause"] { tab.click(button) }
  wait(100ms * 278)
  for (button, left, down) in [("Hold its head", 1, 10), ("Hold its tail", 8, 7)] {
    tab.click(button)
    for _ in 0..left { tab.press("left") }
    for _ in 0..down { tab.press("down") }
  }

  // The tank's time goes at half the rate of the test's.
  expect becomes_true(1m, () => headline(tab) == "The knot has jammed")
  expect comes_to(tab, "Wriggling out, knot and all") and tab.count(css(".grip")) == 2
  expect comes_to(tab, "Working the knot loose") and tab.count(css(".grip")) == 0
  expect listed_crossings(tab) == "over 1, under 2, over 3, under 1, over 2, under 3"
  expect score(tab) == "Hagfish 1, visitor 0"
  expect becomes_true(4m, () => headline(tab) == "It got away" and tab.count(css(".slime")) == 0)
}

test "random clicks and keys never break it" {
  set_time_limit(3m)
  tab = open_exhibit()
  tab.run_random_steps(25)
  expect tab.count(css(tank)) == 1
}

test "for someone who wants less motion, it starts paused" {
  tab = open_exhibit(wants_less_motion: true)
  expect is_on(tab, "Pause")
}
