// Hints, and watching a solution.
import test_tabs { BrowserTab, css, wait }
import ./helpers {
  canvas, cell, clear_lesson, click_and_wait, click_on_map, counter, moves_and_cells, open_game,
  open_page, place_of, waste_moves,
}
import ./rules/samples { pop }

with test_tabs

test "clearing each hinted patch wins" {
  set_time_limit(120s)
  tab = open_page()
  for _ in 0..4 {
    tab.click("Hint")
    tab.click(css(".cell.hinted"))
    wait(2s)
  }

  expect tab.is_visible("You emptied it in 4 moves.") and tab.is_disabled("Hint")
}

test "a hint counts down the moves to undo, and then marks a patch" {
  set_time_limit(120s)
  tab = open_page()
  waste_moves(tab, 3)
  tab.click("Hint")
  expect tab.is_visible("No way was found from here. Undo 2 moves, and there is one.")
  tab.click("Undo")
  expect tab.is_visible("No way was found from here. Undo 1 move, and there is one.")
  expect tab.count(css(".hinted")) == 0
  tab.click("Undo")
  expect tab.is_visible("Clear the ringed patch. The bubble can be emptied in 4 moves from here.")
  expect tab.count(css(".hinted")) == 1
}

// The search finds this route from the second move, and misses it from the third.
test "a reload doesn't make the next hint take back the last one's move" {
  set_time_limit(120s)
  tab = open_game("20", [(9, 1), (6, 0)])
  tab.click("Hint")
  expect tab.is_visible("Clear the ringed patch. The bubble can be emptied in 13 moves from here.")
  tab.click(css(".cell.hinted"))
  tab.reload()
  tab.click("Hint")
  expect tab.texts(css(".advice"))
    == ["Clear the ringed patch. The bubble can be emptied in 12 moves from here."]
}

test "a hint goes when another move is made" {
  tab = open_page()
  tab.click("Hint")
  expect tab.count(css(".hinted")) == 1
  click_on_map(tab, 7, 1)
  expect tab.count(css(".hinted")) == 0 and not tab.has_text(css(".advice"), "ringed")
}

test "after a pop, the page plays its own solution, wherever the pointer is" {
  set_time_limit(120s)
  tab = open_page()
  waste_moves(tab, 5)
  tab.click("Watch a solution")
  tab.hover(cell(0, 0))
  expect tab.has_text(css(".forecast"), "Clears 2 sky cells")
  wait(10s)
  expect tab.is_visible("That's one way, in 4 moves.")
}

test "a restart stops the solution that's being played" {
  set_time_limit(120s)
  tab = open_page()
  waste_moves(tab, 5)
  tab.click("Watch a solution")
  wait(2s)
  expect counter(tab) == "4 moves left"
  tab.click("Restart")
  wait(4s)
  expect counter(tab) == "5 moves left"
}

fn is_ringed(tab: BrowserTab, column: Int, row: Int) -> Bool {
  wait(400ms)
  (x, y) = place_of(tab, F64(column) + 0.5, F64(row) + 0.5)
  step = tab.bounding_box(canvas).width / 400.0

  // The ring has a dark edge. This looks between the cell's mark and its border.
  List
    .filled_by(12, i => tab.color_at(canvas, x + step * F64(15 + i), y))
    .any(color => color.b < 130)
}

test "the H key rings a patch on the bubble" {
  set_time_limit(120s)
  tab = open_game("1", [(1, 1)])
  tab.set_reduced_motion(true)
  tab.hover(cell(4, 1))
  expect not is_ringed(tab, 4, 1)
  tab.press("h")
  expect is_ringed(tab, 4, 1) and not is_ringed(tab, 5, 1)
}

test "H and then Enter clears the ringed patch, wherever the pointer and the focus were" {
  set_time_limit(120s)
  tab = open_page()
  tab.hover(cell(4, 1))
  if each(none, some(cell(7, 2)), some("Bubbles")) is some(control) { tab.focus(control) }
  for key in ["h", "enter"] { tab.press(key) }
  expect moves_and_cells(tab) == (4, 38) and tab.name_of(cell(1, 1)) == "Column 2, row 2: rose"

  wait(2s)
  tab.press("left")
  expect tab.is_focused(cell(0, 1))
}

test "Enter clears the patch that's ringed once a hint's moves have been undone" {
  set_time_limit(120s)
  tab = open_game("1", pop[..3])
  for key in ["h", "enter"] { tab.press(key) }
  expect counter(tab) == "2 moves left"
  for key in ["u", "u", "enter"] { tab.press(key) }
  wait(2s)
  tab.press("h")
  expect tab.is_visible("Clear the ringed patch. The bubble can be emptied in 3 moves from here.")
}

test "no click, hint or undo gets into the solution that's being played" {
  set_time_limit(120s)
  tab = open_game("1", pop)
  tab.click("Watch a solution")
  wait(2s)
  for key in ["u", "h"] { tab.press(key) }
  tab.click(cell(4, 1))
  expect counter(tab) == "4 moves left"
  wait(8s)
  expect tab.is_visible("That's one way, in 4 moves.")
}

test "Restart begins an unaided try, though the hinted one has had no move" {
  set_time_limit(120s)
  tab = open_page()
  expect tab.is_disabled("Restart")
  tab.click("Hint")
  expect tab.is_enabled("Restart")
  click_and_wait(tab, "Restart")
  clear_lesson(tab)
  expect tab.name_of(css(".ending .stars")) == "3 of 3 stars"
}
