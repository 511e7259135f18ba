// What a tab does once another has played on at its bubble.
import test_tabs { BrowserTab, css, wait }
import ./helpers {
  click_and_wait, follow_link, heading, leave_and_come_back, make_moves, moves_and_cells,
  open_bubble, open_game, open_page,
}
import ./rules/samples { Taps, pop, win_over_par }
import ./stored { StoredTry, spots, store_kept_try }

with test_tabs

fn play_elsewhere(taps: [(Int, Int)]) {
  other = open_page()
  follow_link(other, "1")
  make_moves(other, taps)
  other.close()
}

test "starting afresh leaves the try that another tab has kept since" {
  set_time_limit(120s)
  ways: List<(Taps, Text, Int)> = [
    (win_over_par, "Play again", 5),
    (win_over_par, "Restart", 5),
    (win_over_par, "One move fewer", 4),
    (pop, "Try again", 5),
    (pop, "Watch a solution", 5),
  ]
  (taps, button, moves) = ways[each(0..ways.size)]
  tab = open_game("1", taps)
  play_elsewhere([(1, 1), (4, 1)])
  tab.click(button)
  expect moves_and_cells(tab) == (moves, 40) and tab.is_disabled("Undo")
  leave_and_come_back(tab)
  expect moves_and_cells(tab) == (3, 36)
}

test "a move after starting afresh is the later save, and so is a hint" {
  set_time_limit(120s)
  tab = open_game("1", win_over_par)
  play_elsewhere([(1, 1), (4, 1)])
  click_and_wait(tab, "Play again")
  moves = each(true, false)
  if moves { make_moves(tab, [(1, 2)]) } else { tab.click("Hint") }
  leave_and_come_back(tab)
  expect moves_and_cells(tab) == if moves { (4, 36) } else { (5, 40) }
}

test "restarting an unfinished try leaves another tab's, until the restart is undone" {
  set_time_limit(120s)
  tab = open_game("1", [(1, 1)])
  play_elsewhere([(4, 1)])
  click_and_wait(tab, "Restart")
  expect moves_and_cells(tab) == (5, 40) and tab.is_enabled("Undo")
  undoes = each(false, true)
  if undoes { tab.click("Undo") }
  leave_and_come_back(tab)
  expect moves_and_cells(tab) == if undoes { (4, 38) } else { (3, 36) }
}

test "a reload ends the offer to undo an overtaken restart, and the shelf has the other tab's try" {
  set_time_limit(120s)
  tab = open_page()
  make_moves(tab, [(1, 1)])
  other = open_page()
  make_moves(other, [(4, 1)])
  other.close()
  click_and_wait(tab, "Restart")
  expect moves_and_cells(tab) == (5, 40) and tab.is_enabled("Undo")
  tab.reload()
  expect moves_and_cells(tab) == (5, 40) and tab.is_disabled("Undo")
  open_bubble(tab, 1)
  expect moves_and_cells(tab) == (3, 36)
}

test "restarting a try that another tab has popped doesn't save it to be undone" {
  set_time_limit(120s)
  tab = open_game("1", pop[..4])
  play_elsewhere(pop[4..])
  click_and_wait(tab, "Restart")
  if each(true, false) { tab.reload() } else { leave_and_come_back(tab) }
  expect moves_and_cells(tab) == (5, 40) and tab.is_disabled("Undo")
}

test "another tab's try lasts through a whole solution, and through a challenge's reload" {
  set_time_limit(120s)
  watches = each(true, false)
  tab = open_game("1", if watches { pop } else { win_over_par })
  play_elsewhere([(1, 1), (4, 1)])
  if watches {
    tab.click("Watch a solution")
    wait(10s)
    click_and_wait(tab, "Try again")
  } else {
    tab.click("One move fewer")
    tab.reload()
    expect heading(tab) == "Bubble 1 Challenge" and moves_and_cells(tab) == (4, 40)
  }

  leave_and_come_back(tab)
  expect moves_and_cells(tab) == (3, 36)
}

test "starting afresh leaves a try that was kept while this tab slept, or while storage was full" {
  set_time_limit(120s)
  tab = open_page()
  make_moves(tab, [(1, 2)])
  kept = StoredTry { level: "1", taps: spots([(1, 1)]) }
  store_kept_try(tab, kept, is_heard: false)
  tab.set_storage_full(each(false, true))
  click_and_wait(tab, "Restart")
  tab.set_storage_full(false)
  leave_and_come_back(tab)
  expect moves_and_cells(tab) == (4, 38)
}

test "choosing the bubble on the screen doesn't take back another tab's pop" {
  set_time_limit(120s)
  tab = open_page()
  make_moves(tab, pop[..4])
  play_elsewhere(pop[4..])
  expect moves_and_cells(tab).0 == 1
  open_bubble(tab, 1)
  expect moves_and_cells(tab) == (5, 40) and tab.is_disabled("Undo")
}

test "choosing the bubble on the screen goes back to its game and hint, and counts as playing it" {
  set_time_limit(120s)
  tab = open_page()
  make_moves(tab, [(1, 1)])
  tab.click("Hint")
  follow_link(open_page(), "2")
  open_bubble(tab, 1)
  expect tab.count(css(".cell.hinted")) == 1
  tab.reload()
  expect heading(tab) == "Bubble 1" and moves_and_cells(tab) == (4, 38)
}

test "choosing the bubble on the screen finds a hint that was taken while this tab slept" {
  set_time_limit(120s)
  tab = open_page()
  make_moves(tab, [(1, 1)])
  kept = StoredTry { level: "1", taps: spots([(1, 1)]), help: "hinted" }
  store_kept_try(tab, kept, is_heard: false)
  open_bubble(tab, 1)
  make_moves(tab, [(4, 1), (7, 1), (0, 0)])
  expect tab.name_of(css(".ending .stars")) == "1 of 3 stars"
}

type Deed = nothing | move | hint | undo | restart | finish

fn do(tab: BrowserTab, deed: Deed) {
  match deed {
    :nothing => {}
    :move => make_moves(tab, [(4, 1)])
    :hint => tab.press("h")
    :undo => tab.press("u")
    :restart => tab.press("r")
    :finish => for spot in win_over_par[1..] {
      if not tab.is_visible(css(".ending")) { make_moves(tab, [spot]) }
    }
  }

  wait(1s)
}

fn game_on(tab: BrowserTab) -> (Text, (Int, Int), Bool, Bool) {
  (heading(tab), moves_and_cells(tab), tab.is_enabled("Undo"), tab.is_enabled("Restart"))
}

test "whatever two tabs did, the shelf gives both the same game, and a reload then opens it" {
  set_time_limit(120s)
  (mine, theirs) = (each(Deed.hint, Deed.undo, Deed.restart), Deed.all[each(0..Deed.all.size)])
  tab = open_game("1", win_over_par[..1])
  do(tab, mine)
  other = open_page()
  do(other, theirs)
  leave_and_come_back(other)
  from_another_bubble = game_on(other)
  open_bubble(other, 2)

  open_bubble(tab, 1)
  expect game_on(tab) == from_another_bubble
  tab.reload()
  expect game_on(tab) == from_another_bubble
}

test "a challenge that hasn't begun lasts through the shelf unless another tab played that bubble" {
  set_time_limit(120s)
  (before, after, moves) = each((0, 0, 4), (0, 5, 5), (4, 5, 5))
  tab = open_game("1", win_over_par)
  play_elsewhere(pop[..before])
  click_and_wait(tab, "One move fewer")
  play_elsewhere(pop[before..after])
  open_bubble(tab, 1)
  tab.reload()
  expect moves_and_cells(tab) == (moves, 40)
}
