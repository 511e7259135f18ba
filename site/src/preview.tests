import test_tabs { css }
import ./helpers { click_cell, open_page, paint_at, point_at_cell, touch_cell }

with test_tabs

test "the key lists the cycle, and comes round to its first color" {
  tab = open_page()
  expect tab.texts(css(".cycle li")) == ["gold", "rose", "sky", "gold"]
}

test "pointing at a patch shows what each cell above it will become, until the pointer leaves" {
  tab = open_page()
  point_at_cell(tab, 3, 1)
  expect tab.texts(css(".forecast"))
    == ["Clears 4 sky cells, and 4 cells fall. That leaves 1 patch."]

  // The gold cell has a rose bead on it.
  expect paint_at(tab, 3.95, 2.5) == "gold" and paint_at(tab, 3.73, 2.4) == "rose"

  tab.hover(css("h1"))
  expect paint_at(tab, 3.73, 2.4) == "gold" and not tab.has_text(css(".forecast"), "Clears")
}

test "a fall of two rows is previewed as two steps" {
  tab = open_page()
  click_cell(tab, 3, 1)
  click_cell(tab, 3, 1)
  tab.click("Next bubble")
  touch_cell(tab, 3, 0)
  expect paint_at(tab, 3.95, 2.5) == "rose" and paint_at(tab, 3.73, 2.4) == "gold"
}
