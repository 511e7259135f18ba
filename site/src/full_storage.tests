// What becomes of a save that the browser refused.
import test_tabs { css }
import ./helpers {
  cell, clear_lesson, click_and_wait, counter, follow_link, make_moves, marked_bubbles,
  moves_and_cells, open_bubble, open_game, open_page, warns_of_unsaved_changes, waste_moves,
}
import ./rules/samples { win_at_par }

with test_tabs

test "stars that were won while storage was full go in with the next move" {
  set_time_limit(120s)
  tab = open_page()
  tab.set_storage_full(true)
  make_moves(tab, win_at_par)
  tab.set_storage_full(false)
  click_and_wait(tab, "Next bubble")
  make_moves(tab, [(1, 1)])
  tab.reload()
  expect tab.is_visible("Bubble 2") and counter(tab) == "3 moves left"
  tab.click("Bubbles")
  expect tab.is_visible("3 of 72 stars")
}

// The other tab wins nothing, another bubble, or the same one with a better result.
test "whichever save works next has the stars that were refused, and keeps another tab's" {
  set_time_limit(120s)
  next_save =
    each(cell(4, 1), "Undo", "Hint", "Restart", "Mute", css(".level:last-child"), css(".daily"))
  (won_elsewhere, total) = each((none, 1), (some(3), 4), (some(1), 3))
  tab = open_game("1", win_at_par[..3])
  other = open_page()
  tab.set_storage_full(true)
  tab.click("Hint")
  make_moves(tab, [(0, 0)])
  click_and_wait(tab, "Next bubble")
  make_moves(tab, [(1, 1)])
  tab.set_storage_full(false)
  if won_elsewhere == 1 { make_moves(other, [(0, 0)]) }
  if won_elsewhere == 3 {
    open_bubble(other, 3)
    make_moves(other, [(0, 0), (4, 0), (4, 0)])
  }

  if not tab.is_visible(next_save) {
    tab.click("Bubbles")
    expect tab.is_visible("{total} of 72 stars")
  }

  tab.click(next_save)
  tab.reload()
  tab.click("Bubbles")
  expect tab.is_visible("{total} of 72 stars")
}

test "tries that were refused can be opened meanwhile, and go in with the next save that works" {
  set_time_limit(120s)
  tab = open_page()
  tab.set_storage_full(true)
  make_moves(tab, [(1, 1), (4, 1)])
  open_bubble(tab, 2)
  make_moves(tab, [(1, 1)])
  open_bubble(tab, 1)
  expect moves_and_cells(tab) == (3, 36) and warns_of_unsaved_changes(tab)

  tab.set_storage_full(false)
  tab.click(each("Hint", "Mute"))
  expect not warns_of_unsaved_changes(tab)
  tab.reload()
  expect tab.is_visible("Bubble 1") and moves_and_cells(tab) == (3, 36)
  open_bubble(tab, 2)
  expect moves_and_cells(tab) == (3, 38)
}

test "a pop that couldn't be saved is still final" {
  set_time_limit(120s)
  tab = open_page()
  waste_moves(tab, 4)
  tab.set_storage_full(true)
  make_moves(tab, [(4, 1)])
  open_bubble(tab, 2)
  expect marked_bubbles(tab).is_empty()
  tab.set_storage_full(false)
  make_moves(tab, [(1, 1)])
  tab.reload()
  open_bubble(tab, 1)
  expect moves_and_cells(tab) == (5, 40)
}

test "a refused try gives way to another tab's later save of that bubble, and of no other" {
  set_time_limit(120s)
  (tab, other) = (open_page(), open_page())
  tab.set_storage_full(true)
  make_moves(tab, [(1, 1), (4, 1)])
  open_bubble(tab, 2)
  make_moves(tab, [(1, 1)])
  tab.set_storage_full(false)
  make_moves(other, [(1, 1)])
  open_bubble(other, 4)
  other.click("Hint")

  open_bubble(tab, 3)
  tab.reload()
  expect marked_bubbles(tab) == ["1", "2", "4"]
  open_bubble(tab, 1)
  expect moves_and_cells(tab) == (4, 38)
}

test "a refused try that goes in late isn't the game played last, if another tab has played since" {
  set_time_limit(120s)
  (tab, other) = (open_page(), open_page())
  tab.set_storage_full(true)
  make_moves(tab, [(1, 1)])
  tab.set_storage_full(false)
  open_bubble(other, 2)
  tab.click("Mute")
  tab.reload()
  expect tab.is_visible("Bubble 2") and marked_bubbles(tab) == ["1"]
}

test "a refused pop that goes in late is final, though another tab has opened that try since" {
  set_time_limit(120s)
  tab = open_page()
  waste_moves(tab, 4)
  tab.set_storage_full(true)
  make_moves(tab, [(4, 1)])
  tab.set_storage_full(false)
  follow_link(open_page(), "1")
  tab.click("Mute")
  tab.reload()
  expect tab.is_visible("Pop!")
}

test "muting that couldn't be saved goes in with the next move" {
  set_time_limit(120s)
  tab = open_page()
  tab.set_storage_full(true)
  tab.click("Mute")
  tab.set_storage_full(false)
  make_moves(tab, [(1, 1)])
  tab.reload()
  expect tab.is_visible("Unmute")
}

test "a notice that's dismissed stays dismissed, and the refused moves still go in later" {
  set_time_limit(120s)
  tab = open_page()
  make_moves(tab, [(1, 2)])
  tab.set_storage_full(true)
  make_moves(tab, [(4, 2)])
  expect warns_of_unsaved_changes(tab)
  tab.click("Dismiss")
  make_moves(tab, [(7, 2)])
  expect not warns_of_unsaved_changes(tab)

  tab.set_storage_full(false)
  tab.click("Mute")
  tab.reload()
  expect moves_and_cells(tab) == (2, 28)
}

test "a bubble can still be won when the browser's storage is full" {
  set_time_limit(120s)
  tab = open_page()
  tab.set_storage_full(true)
  clear_lesson(tab)
  expect tab.name_of(css(".ending .stars")) == "3 of 3 stars"
  expect warns_of_unsaved_changes(tab)
}
