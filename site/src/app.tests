import test_tabs { css, open_tab, wait }

with test_tabs

test "the page opens on a tank" {
  tab = open_tab("/")
  wait(100ms)
  expect tab.is_visible("A Hagfish in the Hand")
  water = tab.color_at(css("#scenery"), 640.0, 100.0)
  expect water.a == 255 and water.b > water.r
}
