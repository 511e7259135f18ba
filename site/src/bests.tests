// Each bubble's best, which is the fewest moves of its unaided wins.
import test_tabs { css, wait }
import ./helpers {
  best, click_and_wait, make_moves, open_bubble, open_game, open_page, warns_of_unsaved_changes,
  waste_moves,
}
import ./rules/samples { win_at_par, win_over_par, win_under_par_on_21 }
import ./stored { store_bests }

with test_tabs

test "a best is the fewest moves of the unaided wins, and lasts through a reload" {
  set_time_limit(120s)
  tab = open_page()
  tab.click("Hint")
  make_moves(tab, win_at_par)
  expect tab.is_visible("Clear!") and best(tab) == ""

  click_and_wait(tab, "Play again")
  make_moves(tab, win_over_par)
  expect best(tab) == "Best 5"
  click_and_wait(tab, "Play again")
  expect tab.texts(css(".par")) == ["Par 4 · Best 5 · 40 cells left"]
  make_moves(tab, win_at_par)
  expect best(tab) == "Best 4"
  click_and_wait(tab, "Play again")
  make_moves(tab, win_over_par)
  tab.reload()
  expect best(tab) == "Best 4"

  open_bubble(tab, 2)
  expect best(tab) == ""
}

test "a win under par is remembered, and a pop or a watched solution isn't" {
  set_time_limit(120s)
  tab = open_game("21", win_under_par_on_21[..9])
  make_moves(tab, [(7, 0)])
  expect tab.texts(css(".par")) == ["Par 11 · Best 10 · 0 cells left"]

  open_bubble(tab, 1)
  waste_moves(tab, 5)
  tab.click("Watch a solution")
  wait(10s)
  expect tab.is_visible("Your turn") and best(tab) == ""
}

test "a best that was refused goes in with the next save, unless another tab has done better" {
  set_time_limit(120s)
  (here, elsewhere) = each((win_at_par, win_over_par), (win_over_par, win_at_par))
  (tab, other) = (open_page(), open_page())
  tab.set_storage_full(true)
  make_moves(tab, here)
  expect best(tab) == "Best {here.size}"
  tab.set_storage_full(false)
  make_moves(other, elsewhere)
  expect best(tab) == "Best 4"

  tab.click("Mute")
  expect best(other) == "Best 4" and not warns_of_unsaved_changes(tab)
  tab.reload()
  expect best(tab) == "Best 4"
}

test "a tab that slept through another's bests doesn't wipe them out" {
  set_time_limit(120s)
  tab = open_game("1", win_over_par[..4])
  store_bests(tab, [("1", 4), ("3", 3)], is_heard: false)
  make_moves(tab, [(0, 0)])
  tab.reload()
  expect best(tab) == "Best 4"
  open_bubble(tab, 3)
  expect best(tab) == "Best 3"
}

test "a best doesn't move the map on a phone" {
  set_time_limit(120s)
  tab = open_game("24", [])
  tab.resize(each(320, 360), 740)
  before = tab.bounding_box(css(".now"))
  store_bests(tab, [("24", 15)])
  expect best(tab) == "Best 15" and tab.bounding_box(css(".now")) == before
}
