// The unfinished try that each bubble keeps.
import test_tabs { css, wait }
import ./helpers {
  make_moves, marked_bubbles, moves_and_cells, open_bubble, open_game, open_page, waste_moves,
}
import ./rules/samples { pop, win_at_par }
import ./stored { StoredTry, spots, store_kept_try }

with test_tabs

test "each bubble keeps its try, whether it's opened from the shelf or by Next bubble" {
  set_time_limit(120s)
  tab = open_page()
  make_moves(tab, [(1, 1), (4, 1)])
  open_bubble(tab, 2)
  make_moves(tab, [(1, 1)])
  tab.reload()
  expect tab.is_visible("Bubble 2") and moves_and_cells(tab) == (3, 38)
  expect marked_bubbles(tab) == ["1", "2"]

  open_bubble(tab, 1)
  expect moves_and_cells(tab) == (3, 36)
  tab.click("Undo")
  expect moves_and_cells(tab) == (4, 38)
  make_moves(tab, [(4, 1), (7, 1), (0, 0)])
  tab.click("Next bubble")
  expect tab.is_visible("Bubble 2") and moves_and_cells(tab) == (3, 38)
  expect marked_bubbles(tab) == ["2"]
}

test "the shelf marks a bubble just while its try has a move or a hint" {
  set_time_limit(120s)
  tab = open_game("1", [(1, 1)])
  expect marked_bubbles(tab) == ["1"]
  for (button, marked) in [("Undo", ""), ("Hint", "1"), ("Restart", ""), ("Undo", "1")] {
    tab.click(button)
    expect marked_bubbles(tab).join(" ") == marked
  }
}

test "two tabs that take turns keep each other's tries" {
  set_time_limit(120s)
  (first, second) = (open_page(), open_page())
  make_moves(first, [(1, 1)])
  open_bubble(second, 2)
  make_moves(second, [(1, 1)])
  make_moves(first, [(4, 1)])

  third = open_page()
  expect third.is_visible("Bubble 1") and moves_and_cells(third) == (3, 36)
  open_bubble(third, 2)
  expect moves_and_cells(third) == (3, 38)
}

test "of two tabs on one bubble, the later save is kept, though the other leaves it afterward" {
  set_time_limit(120s)
  (first, second) = (open_page(), open_page())
  make_moves(first, [(1, 1), (4, 1)])
  make_moves(second, [(1, 2)])
  expect moves_and_cells(first) == (3, 36)
  if each(true, false) { open_bubble(first, 2) }
  open_bubble(first, 1)
  expect moves_and_cells(first) == (4, 36)
}

test "a tab that slept through another's save neither wipes it out nor opens a stale try" {
  set_time_limit(120s)
  tab = open_page()
  kept = StoredTry { level: "2", taps: spots([(1, 1)]) }
  store_kept_try(tab, kept, is_heard: false)
  if each(true, false) { make_moves(tab, [(1, 1)]) }
  open_bubble(tab, 2)
  expect moves_and_cells(tab) == (3, 38)
}

test "a solution that goes on playing in one tab doesn't wipe out another's try" {
  set_time_limit(120s)
  watcher = open_game("1", pop)
  watcher.click("Watch a solution")
  player = open_page()
  make_moves(player, [(1, 1)])
  wait(10s)
  player.reload()
  expect watcher.is_visible("Your turn") and moves_and_cells(player) == (4, 38)
}

test "a visit to another bubble washes out neither a hint nor the offer to undo a restart" {
  set_time_limit(120s)
  restarts = each(false, true)
  tab = open_game("1", [(1, 1), (4, 1)])
  tab.click("Hint")
  if restarts { tab.click("Restart") }
  open_bubble(tab, 2)
  expect tab.is_disabled("Undo")
  open_bubble(tab, 1)
  if restarts {
    expect moves_and_cells(tab) == (5, 40)
    tab.click("Undo")
  }

  make_moves(tab, [(7, 1), (0, 0)])
  expect tab.name_of(css(".ending .stars")) == "1 of 3 stars"
}

// The search finds this route from the second move, and misses it from the third.
test "a try that comes back keeps to its last hint's route" {
  set_time_limit(120s)
  tab = open_game("20", [(9, 1), (6, 0)])
  tab.click("Hint")
  tab.click(css(".cell.hinted"))
  tab.click("Restart")
  open_bubble(tab, 1)
  open_bubble(tab, 20)
  tab.click("Undo")
  tab.click("Hint")
  expect tab.is_visible("Clear the ringed patch. The bubble can be emptied in 12 moves from here.")
}

test "a try that was won, popped or showing the solution starts afresh" {
  set_time_limit(120s)
  (wins, watches) = each((true, false), (false, false), (false, true))
  tab = open_page()
  if wins { make_moves(tab, win_at_par) } else { waste_moves(tab, 5) }
  if watches {
    tab.click("Watch a solution")
    wait(2s)
  }

  open_bubble(tab, 2)
  wait(3s)
  expect moves_and_cells(tab) == (4, 40)
  open_bubble(tab, 1)
  expect moves_and_cells(tab) == (5, 40) and tab.is_disabled("Undo") and tab.is_disabled("Restart")
}
