// A move's preview, and that no patch is cleared without one.
import test_tabs { BrowserTab, css, wait }
import ./helpers {
  canvas, clear_lesson, click_and_wait, click_cell, counter, open_bubble, open_page, paint_at,
  place_of, point_at_cell, touch_cell,
}

with test_tabs

test "the key lists the cycle, and comes round to its first color" {
  tab = open_page()
  expect tab.texts(css(".cycle li")) == ["gold", "rose", "sky", "gold"]
}

test "pointing at a patch shows what each cell above it will become, until the pointer leaves" {
  tab = open_page()
  point_at_cell(tab, 4, 1)
  expect tab.texts(css(".forecast"))
    == ["Clears 2 sky cells, and 4 cells fall. That leaves 5 patches."]

  // The gold cell has a rose bead on it.
  expect paint_at(tab, 5.0, 2.5) == "gold" and paint_at(tab, 4.75, 2.5) == "rose"

  tab.hover(css("h1"))
  expect paint_at(tab, 4.75, 2.5) == "gold" and not tab.has_text(css(".forecast"), "Clears")
}

test "a fall of two rows is previewed as two steps" {
  set_time_limit(120s)
  tab = open_page()
  clear_lesson(tab)
  click_and_wait(tab, "Next bubble")
  touch_cell(tab, 4, 1)
  expect paint_at(tab, 5.0, 3.5) == "rose" and paint_at(tab, 4.75, 3.5) == "gold"
}

// Says which points are dark, in a small square over the number on the top middle cell's bead.
fn ink_on_bead(tab: BrowserTab) -> List<Bool> {
  wait(400ms)
  (x, y) = place_of(tab, 4.5, 3.5)
  step = tab.bounding_box(canvas).width / 370.0
  List.filled_by(81, i => {
    color = tab.color_at(canvas, x + step * F64(i % 9), y + step * F64(2 + i / 9))
    max(color.r, color.b) < 140
  })
}

// What a bead says is proved. Fonts vary, so this only sees that it gets to the canvas.
test "the bead for a fall of two rows has another number than the bead for one" {
  set_time_limit(120s)
  tab = open_page()
  tab.set_reduced_motion(true)
  open_bubble(tab, 2)
  tab.resize(1200, 900)
  point_at_cell(tab, 4, 0)
  one = ink_on_bead(tab)
  point_at_cell(tab, 4, 1)
  two = ink_on_bead(tab)
  expect one.has(true) and two.has(true)
  expect List.filled_by(one.size, i => one[i] != two[i]).count(differs => differs) >= 5
}

fn click_without_moving(tab: BrowserTab) {
  tab.pointer_down()
  tab.pointer_up()
  wait(2s)
}

test "while a hint is previewed, a click on another patch previews that one before it clears it" {
  set_time_limit(120s)
  tab = open_page()
  point_at_cell(tab, 4, 0)
  tab.press("h")
  expect tab.has_text(css(".forecast"), "Clears 2 sky cells")
  click_without_moving(tab)
  expect counter(tab) == "5 moves left" and tab.has_text(css(".forecast"), "Clears 22 rose cells")
  click_without_moving(tab)
  expect counter(tab) == "4 moves left"
}

test "a patch that falls under a resting mouse is previewed before it's cleared" {
  set_time_limit(120s)
  tab = open_page()
  click_cell(tab, 4, 1)
  click_without_moving(tab)
  expect counter(tab) == "4 moves left" and tab.has_text(css(".forecast"), "Clears 26 rose cells")
}

test "a click that slips off the previewed patch doesn't clear its neighbor" {
  tab = open_page()
  (x, y) = place_of(tab, 5.0, 1.0)
  tab.point_at(canvas, x, y - 1.5)
  expect tab.has_text(css(".forecast"), "Clears 2 sky cells")
  tab.pointer_down()
  tab.point_at(canvas, x, y + 1.5)
  tab.pointer_up()
  expect counter(tab) == "5 moves left"
}
