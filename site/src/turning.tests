// Playing on a bubble that has been turned.
//
// The helpers name places on the canvas as if the bubble hadn't been turned, so 5.0 is always its
// middle here, whichever column is drawn there.
import test_tabs { BrowserTab, css, wait }
import ./helpers { canvas, cell, counter, map_rows, open_bubble, open_page, paint_at, place_of }

with test_tabs

fn turn_to(tab: BrowserTab, column: Int) {
  tab.hover(cell(column, 0))
  wait(2s)
  tab.hover(css("h1"))
}

fn click_at(tab: BrowserTab, across: F64, up: F64) {
  (x, y) = place_of(tab, across, up)
  tab.point_at(canvas, x, y)
  tab.pointer_down()
  tab.pointer_up()
  wait(2s)
}

test "a click on a turned bubble clears the patch that's drawn under it" {
  set_time_limit(120s)

  // The last of these reaches across the back, from the first column to the ninth.
  (front, across, top_row) =
    each((1, 5.0, "r..rggrggr"), (9, 4.0, "rggrggr..r"), (0, 3.0, "rggrggr..r"))
  tab = open_page()
  turn_to(tab, front)
  expect paint_at(tab, across, 1.2) == "sky"
  click_at(tab, across, 1.2)
  expect map_rows(tab, "now")[0] == top_row and paint_at(tab, across, 1.2) == "rose"
}

test "a finger drags the bubble, and then previews and clears what has come under it" {
  set_time_limit(120s)
  tab = open_page()
  (right, y) = place_of(tab, 6.5, 1.2)
  (left, _) = place_of(tab, 3.5, 1.2)
  (middle, middle_y) = place_of(tab, 5.0, 1.2)
  tab.finger_down(canvas, right, y)
  tab.finger_move(canvas, left, y)
  wait(1s)
  tab.finger_up()
  expect paint_at(tab, 5.0, 1.2) == "sky"

  tab.finger_down(canvas, middle, middle_y)
  tab.finger_up()
  expect map_rows(tab, "after")[0] == "rggrggr..r" and counter(tab) == "5 moves left"
  tab.finger_down(canvas, middle, middle_y)
  tab.finger_up()
  expect map_rows(tab, "now")[0] == "rggrggr..r" and counter(tab) == "4 moves left"
}

test "a bubble of another size is previewed where it's drawn, in a larger window" {
  set_time_limit(120s)
  tab = open_page()
  open_bubble(tab, 24)
  tab.resize(900, 600)
  turn_to(tab, 10)

  // The middle of the canvas is in the third of five rows, where the columns on each side are gold.
  middle = tab.bounding_box(canvas).width / 2.0
  expect paint_at(tab, 5.2, 2.1) == "rose"
  tab.point_at(canvas, middle, middle)
  expect tab.count(css("#cell-10-2 .aimed")) == 1
}

test "a flick carries the bubble on in the same direction" {
  set_time_limit(120s)
  tab = open_page()
  (right, y) = place_of(tab, 5.25, 1.2)
  (left, _) = place_of(tab, 4.75, 1.2)
  tab.finger_down(canvas, right, y)
  tab.finger_move(canvas, left, y)
  dragged_to = tab.bounding_box(css(".front")).x
  tab.finger_up()
  wait(2s)
  expect tab.bounding_box(css(".front")).x > dragged_to + 1.0
}
