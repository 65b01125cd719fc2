// An escape, as the placard, the ruler and the score tell it.
import test_tabs { becomes_true, css, wait }
import ./page_helpers { comes_to, headline, listed_crossings, neck, open_exhibit, score, tail, tap }

with test_tabs

test "the page opens on a tank, and says what to do" {
  tab = open_exhibit()
  expect headline(tab) == "Go on, grab it"
  water = tab.color_at(css("#scenery"), 640.0, 100.0)
  expect water.a == 255 and water.b > water.r
}

test "a tap leads to a whole escape, and the crossings stay the same all the way" {
  set_time_limit(2m)
  tab = open_exhibit()
  tap(tab, neck)
  expect headline(tab) == "Slime first"
  expect comes_to(tab, "Tying an overhand knot")
  expect comes_to(tab, "Sliding the knot along")
  while headline(tab) != "Slipping the knot off" {
    expect listed_crossings(tab) == "over 1, under 2, over 3, under 1, over 2, under 3"
    wait(200ms)
  }

  expect comes_to(tab, "It got away")
  expect listed_crossings(tab) == ""
}

test "held by the tail, it says why there's no knot yet" {
  tab = open_exhibit()
  tap(tab, tail)
  expect comes_to(tab, "No room for a knot")
  expect tab.has_text(css(".commentary"), "A knot takes 26 cm")
}

test "the ruler shows the grip, the free tail, the knot and the slime" {
  set_time_limit(2m)
  tab = open_exhibit()
  expect tab.texts(css(".ruler output")) == ["60 cm"]
  expect tab.texts(css(".need.fits")) == ["overhand, 26 cm", "figure-eight, 35 cm"]
  tap(tab, tail)
  expect tab.count(css(".need.fits")) == 0

  // It stops backing through the hand as soon as 35 beads are free.
  expect comes_to(tab, "Tying an overhand knot")
  expect tab.texts(css(".ruler output")) == ["26 cm"]
  expect tab.texts(css(".need.fits")) == ["overhand, 26 cm"]
  expect tab.attribute(css(".grip"), "transform") == "translate(35 0)"
  expect tab.count(css(".slime")) > 20

  expect comes_to(tab, "Levering itself free")
  expect tab.attribute(css(".knot"), "x") == "0" and tab.attribute(css(".knot"), "width") == "35"
  expect tab.count(css(".slime")) == 0
}

test "the buttons hold it, the score counts escapes, and the second knot is a figure-eight" {
  set_time_limit(3m)
  tab = open_exhibit()
  tab.click("Hold its head")
  expect tab.texts(css(".ruler output")) == ["55 cm"]
  expect comes_to(tab, "It got away")
  expect score(tab) == "Hagfish 1, visitor 0"

  tab.click("Hold its head")
  expect comes_to(tab, "Tying a figure-eight knot")
  expect comes_to(tab, "Sliding the knot along")
  expect listed_crossings(tab)
    == "over 1, under 2, over 3, under 4, over 2, under 1, over 4, under 3"

  tab.click("About")
  tab.click("Start over")
  expect headline(tab) == "Go on, grab it"
  expect score(tab) == "Nobody holds one for long."
}

test "a hand on the tail of a half-tied knot is levered only by a new knot that has room" {
  set_time_limit(3m)
  tab = open_exhibit()
  tab.click("Hold its head")
  expect comes_to(tab, "Tying an overhand knot")
  wait(300ms)
  tab.click("Hold its tail")
  expect headline(tab) == "Your hand took the knot's room"
  expect becomes_true(2s, () => {
    expect tab.texts(css(".ruler output")) == ["6 cm"]
    headline(tab) != "Your hand took the knot's room"
  })

  expect tab.count(css(".knot")) == 0
  expect headline(tab) == "No room for a knot"
  expect comes_to(tab, "Tying an overhand knot")
  expect tab.texts(css(".ruler output")) == ["26 cm"]
  expect comes_to(tab, "Levering itself free")
  expect listed_crossings(tab) == "over 1, under 2, over 3, under 1, over 2, under 3"
  expect comes_to(tab, "It got away")
  expect score(tab) == "Hagfish 1, visitor 0"
}

test "held by the head and then the tail, it's pulled out of the first hand before it ties a knot" {
  set_time_limit(2m)
  tab = open_exhibit()
  tab.click("Hold its head")
  wait(2s)
  tab.click("Hold its tail")
  expect comes_to(tab, "No room for a knot") and tab.count(css(".grip")) == 2
  expect becomes_true(3s, () => tab.count(css(".grip")) == 1)
  expect headline(tab) == "No room for a knot" and tab.count(css(".knot")) == 0
  expect score(tab) == "Nobody holds one for long."
}
