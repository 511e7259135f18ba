import test_tabs { css, wait }
import ./helpers { cell, click_on_map, counter, open_page, waste_moves }

with test_tabs

test "clearing each hinted patch wins" {
  set_time_limit(120s)
  tab = open_page()
  for _ in 0..4 {
    tab.click("Hint")
    tab.click(css(".cell.hinted"))
    wait(2s)
  }

  expect tab.is_visible("You emptied it in 4 moves.") and tab.is_disabled("Hint")
}

test "a hint counts down the moves to undo, and then marks a patch" {
  set_time_limit(120s)
  tab = open_page()
  waste_moves(tab, 3)
  tab.click("Hint")
  expect tab.is_visible("No way was found from here. Undo 2 moves, and there is one.")
  tab.click("Undo")
  expect tab.is_visible("No way was found from here. Undo 1 move, and there is one.")
  expect tab.count(css(".hinted")) == 0
  tab.click("Undo")
  expect tab.is_visible("Clear the ringed patch. The bubble can be emptied in 4 moves from here.")
  expect tab.count(css(".hinted")) == 1
}

test "a hint goes when another move is made" {
  tab = open_page()
  tab.click("Hint")
  expect tab.count(css(".hinted")) == 1
  click_on_map(tab, 7, 1)
  expect tab.count(css(".hinted")) == 0 and not tab.has_text(css(".advice"), "ringed")
}

test "after a pop, the page plays its own solution, wherever the pointer is" {
  set_time_limit(120s)
  tab = open_page()
  waste_moves(tab, 5)
  tab.click("Watch a solution")
  tab.hover(cell(0, 0))
  expect tab.has_text(css(".forecast"), "Clears 2 sky cells")
  wait(10s)
  expect tab.is_visible("That's one way, in 4 moves.")
}

test "a restart stops the solution that's being played" {
  set_time_limit(120s)
  tab = open_page()
  waste_moves(tab, 5)
  tab.click("Watch a solution")
  wait(2s)
  expect counter(tab) == "4 moves left"
  tab.click("Restart")
  wait(4s)
  expect counter(tab) == "5 moves left"
}
