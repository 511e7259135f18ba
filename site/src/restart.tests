// Undoing a restart.
import test_tabs { css, wait }
import ./helpers { click_and_wait, make_moves, moves_and_cells, open_game, open_page, waste_moves }
import ./rules/samples { win_at_par }

with test_tabs

test "Undo brings back a restarted try with its hint, through a second R and a reload" {
  set_time_limit(120s)
  tab = open_page()
  make_moves(tab, [(1, 1), (4, 1)])
  for key in ["h", "r", "r"] { tab.press(key) }
  expect moves_and_cells(tab) == (5, 40)
  tab.reload()
  expect moves_and_cells(tab) == (5, 40) and tab.is_enabled("Undo") and tab.is_disabled("Restart")
  tab.press("u")
  expect moves_and_cells(tab) == (3, 36)
  make_moves(tab, [(7, 1), (0, 0)])
  expect tab.name_of(css(".ending .stars")) == "1 of 3 stars"
}

test "the new try's first move ends the offer, and a popped try is never offered" {
  set_time_limit(120s)
  tab = open_page()
  make_moves(tab, [(1, 1), (4, 1)])
  click_and_wait(tab, "Restart")
  make_moves(tab, [(1, 1)])
  tab.click("Undo")
  expect moves_and_cells(tab) == (5, 40) and tab.is_disabled("Undo")
  waste_moves(tab, 5)
  tab.click("Try again")
  expect moves_and_cells(tab) == (5, 40) and tab.is_disabled("Undo")
}

test "the new try's first hint ends the offer" {
  set_time_limit(120s)
  tab = open_game("1", [(1, 1)])
  for key in ["r", "h", "u"] { tab.press(key) }
  tab.reload()
  expect moves_and_cells(tab) == (5, 40) and tab.is_disabled("Undo")
}

test "a try that comes back can have its own moves undone" {
  set_time_limit(120s)
  tab = open_game("1", [(1, 1), (4, 1)])
  for button in ["Restart", "Undo", "Undo"] { tab.click(button) }
  expect moves_and_cells(tab) == (4, 38)
}

test "neither a win nor a solution that was being shown comes back" {
  set_time_limit(120s)
  tab = open_game("1", win_at_par)
  click_and_wait(tab, "Play again")
  expect tab.is_disabled("Undo")
  waste_moves(tab, 5)
  tab.click("Watch a solution")
  wait(2s)
  expect moves_and_cells(tab) == (4, 38)
  for key in ["r", "u"] { tab.press(key) }
  expect moves_and_cells(tab) == (5, 40) and tab.is_disabled("Undo")
}
