// The stars that a win earns, and their total.
import test_tabs { css, wait }
import ./helpers {
  clear_lesson, click_and_wait, click_on_map, counter, make_moves, open_bubble, open_game,
  open_page, waste_moves,
}
import ./rules/samples { win_at_par, win_over_par, win_under_par_on_21 }

with test_tabs

test "three stars are kept through a worse try and a reload" {
  set_time_limit(120s)
  tab = open_page()
  clear_lesson(tab)
  expect tab.name_of(css(".ending .stars")) == "3 of 3 stars"
  click_and_wait(tab, "Play again")
  make_moves(tab, win_over_par)
  expect tab.name_of(css(".ending .stars")) == "2 of 3 stars"
  expect tab.count(css(".ending .earned")) == 2
  expect tab.is_visible("Do it in 4 for the third star.")

  tab.reload()
  tab.click("Bubbles")
  expect tab.is_visible("3 of 72 stars") and tab.is_visible("Bubble 1, 3 stars")
}

test "watching a solution earns nothing, and a reload after it starts afresh" {
  set_time_limit(120s)
  tab = open_page()
  waste_moves(tab, 5)
  tab.click("Watch a solution")
  wait(10s)
  tab.click("Bubbles")
  expect tab.is_visible("0 of 72 stars")
  tab.reload()
  expect counter(tab) == "5 moves left" and tab.is_enabled("Hint")
}

test "two tabs play their own games, and pool their stars" {
  set_time_limit(120s)
  tab = open_page()
  other = open_page()
  open_bubble(other, 2)
  for (column, row) in win_at_par {
    click_on_map(tab, column, row)
    click_on_map(other, column, row)
  }

  tab.click("Bubbles")
  expect tab.is_visible("6 of 72 stars")
}

test "a hint on one bubble costs no stars on the next" {
  set_time_limit(120s)
  tab = open_page()
  tab.click("Hint")
  open_bubble(tab, 2)
  clear_lesson(tab)
  expect tab.name_of(css(".ending .stars")) == "3 of 3 stars"
}

test "an undo doesn't wipe out a hint, but a restart does" {
  set_time_limit(120s)
  (way_back, stars) = each(("Undo", 1), ("Restart", 3))
  tab = open_game("1", [(1, 1)])
  tab.click("Hint")
  click_and_wait(tab, way_back)
  make_moves(tab, win_at_par)
  tab.click("Bubbles")
  expect tab.is_visible("{stars} of 72 stars")
}

test "beating par earns three stars, and says so" {
  set_time_limit(120s)
  tab = open_game("21", win_under_par_on_21[..9])
  click_on_map(tab, 7, 0)
  expect tab.is_visible("You emptied it in 10 moves.") and tab.is_visible("That beats par!")
  tab.click("Bubbles")
  expect tab.is_visible("Bubble 21, 3 stars") and tab.is_visible("3 of 72 stars")
}

test "the last bubble's stars count toward the total" {
  set_time_limit(120s)
  taps = [
    (6, 4), (4, 1), (6, 2), (5, 4), (5, 3), (9, 3), (7, 3), (7, 2), (9, 1), (11, 2), (7, 0), (0, 4),
    (1, 0), (11, 2), (8, 0),
  ]
  tab = open_game("24", taps)
  click_on_map(tab, 2, 0)
  tab.click("Choose another")
  expect tab.is_visible("3 of 72 stars")
}
