import test_tabs { css }
import ./helpers { clear_lesson, open_page, paint_at, point_at_cell, touch_cell }

with test_tabs

test "the key lists the cycle, and comes round to its first color" {
  tab = open_page()
  expect tab.texts(css(".cycle li")) == ["gold", "rose", "sky", "gold"]
}

test "pointing at a patch shows what each cell above it will become, until the pointer leaves" {
  tab = open_page()
  point_at_cell(tab, 4, 1)
  expect tab.texts(css(".forecast"))
    == ["Clears 2 sky cells, and 4 cells fall. That leaves 5 patches."]

  // The gold cell has a rose bead on it.
  expect paint_at(tab, 5.0, 2.5) == "gold" and paint_at(tab, 4.75, 2.5) == "rose"

  tab.hover(css("h1"))
  expect paint_at(tab, 4.75, 2.5) == "gold" and not tab.has_text(css(".forecast"), "Clears")
}

test "a fall of two rows is previewed as two steps" {
  set_time_limit(120s)
  tab = open_page()
  clear_lesson(tab)
  tab.click("Next bubble")
  touch_cell(tab, 4, 1)
  expect paint_at(tab, 5.0, 3.5) == "rose" and paint_at(tab, 4.75, 3.5) == "gold"
}
