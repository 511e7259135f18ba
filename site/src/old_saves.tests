// What older versions of the page saved, and saves that make no sense.
import json
import test_tabs { BrowserTab }
import ./helpers {
  best, click_and_wait, click_on_map, counter, follow_link, heading, make_moves, marked_bubbles,
  moves_and_cells, open_bubble, open_first_version_game, open_game, open_page,
}
import ./rules/samples { Taps, pop, win_at_par, win_on_1_march, win_over_par, win_under_par_on_21 }
import ./stored {
  StoredGames, StoredTry, by_key, spots, store_games, store_lone_bookmark, store_stars,
  under_its_key,
}

with test_tabs

test "what the first version saved still opens, and is kept like any other try" {
  set_time_limit(120s)
  tab = open_page()
  taps = spots([(1, 1), (4, 1)])
  store_lone_bookmark(tab, StoredTry { level: "2", taps, help: "hinted", promised: some([]) })
  store_stars(tab, [("1", 3)])
  tab.reload()
  expect tab.is_visible("Bubble 2") and moves_and_cells(tab) == (2, 34)

  // The lone bookmark is still stored, and mustn't take the place of this move.
  make_moves(tab, [(7, 1)])
  open_bubble(tab, 1)
  tab.reload()
  expect tab.is_visible("Bubble 1")
  open_bubble(tab, 2)
  make_moves(tab, [(0, 0)])
  tab.click("Bubbles")
  expect tab.is_visible("4 of 72 stars")
}

test "the first version's game is kept, though it's left without a move" {
  set_time_limit(120s)
  tab = open_first_version_game("2", [(1, 1)])
  open_bubble(tab, 1)
  tab.reload()
  open_bubble(tab, 2)
  expect moves_and_cells(tab) == (3, 38)
}

type Step = move(Int, Int) | click(Text) | fill_storage | free_storage | move_elsewhere(Int, Int)

fn take_step(tab: BrowserTab, browser: Str, step: Step) {
  match step {
    :move(column, row) => click_on_map(tab, column, row)
    :click(button) => click_and_wait(tab, button)
    :fill_storage => tab.set_storage_full(true)
    :free_storage => tab.set_storage_full(false)
    :move_elsewhere(column, row) => {
      other = open_page(browser: browser)
      follow_link(other, "1")
      click_on_map(other, column, row)
      other.close()
    }
  }
}

// This leaves out the games' note of the lone bookmark, which only one of the two has.
fn all_saved(tab: BrowserTab) -> (StoredGames?, Text?, Text?) {
  games = tab.stored(:local, "games").map(text => json.decode<StoredGames>(text))
  (games, tab.stored(:local, "record"), tab.stored(:local, "bests"))
}

// The other page tests begin with today's kind of save, and say what has to come of it. These are
// the kinds of game that they begin with, and the first things that they do.
test "a game that the first version saved goes on just like one that was saved today" {
  set_time_limit(120s)
  ways: List<(Text, Taps, List<Step>)> = [
    // A fresh bubble 1 would be the same as having nothing saved.
    ("2", [], [:click("Bubbles"), :click("Bubble 2, 0 stars")]),
    ("1", [(1, 1)], [:click("Bubbles"), :click("Bubble 1, 0 stars, in progress")]),
    ("1", [(1, 1)], [:click("Undo")]),
    ("1", [(1, 1)], [:click("Restart"), :click("Undo")]),
    ("1", [(1, 1)], [:move_elsewhere(4, 1), :click("Restart")]),
    ("1", win_at_par[..3], [:fill_storage, :move(0, 0), :free_storage, :click("Mute")]),
    ("1", win_at_par, [:click("Next bubble")]),
    ("1", win_over_par, [:move_elsewhere(1, 1), :click("Play again")]),
    ("1", win_over_par, [:click("One move fewer"), :move(1, 1)]),
    ("1", pop[..4], [:move(4, 1)]),
    ("1", pop[..4], [:move_elsewhere(4, 1), :click("Restart")]),
    ("1", pop, [:click("Try again")]),
    ("1", pop, [:click("Watch a solution")]),
    ("20", [(9, 1), (6, 0)], [:click("Hint")]),
    ("21", win_under_par_on_21[..9], [:move(7, 0)]),
    ("24", [], [:click("Hint")]),
    ("2027-02-28", [(0, 0)], [:move(5, 0)]),
    ("2027-03-01", win_on_1_march, [:click("Play again")]),
  ]
  (key, taps, steps) = ways[each(0..ways.size)]
  expect course_of(open_first_version_game(key, taps, browser: "old"), "old", steps)
    == course_of(open_game(key, taps), "tab", steps)
}

// Returns the screen at first, after each step and after a reload, and what's saved in the end.
fn course_of(
  tab: BrowserTab,
  browser: Str,
  steps: [Step],
) -> (List<Text>, (StoredGames?, Text?, Text?)) {
  var screens: List<Text> = [tab.screen()]
  for step in steps {
    take_step(tab, browser, step)
    screens.push(tab.screen())
  }

  tab.reload()
  screens.push(tab.screen())
  saved = all_saved(tab)
  tab.close()
  (screens, saved)
}

test "stars from before there were bests have none, until the bubble is won again" {
  set_time_limit(120s)
  tab = open_first_version_game("1", win_at_par)
  store_stars(tab, [("1", 3)])
  tab.reload()
  expect tab.is_visible("Clear!") and best(tab) == ""
  click_and_wait(tab, "Play again")
  make_moves(tab, win_over_par)
  expect best(tab) == "Best 5"
}

test "a try that was saved before there were challenges has the usual moves" {
  set_time_limit(120s)
  last = StoredTry {
    level: "1",
    taps: spots([(1, 1)]),
    help: "unaided",
    promised: some([]),
    is_set_aside: false,
  }

  tab = open_page()
  store_games(tab, StoredGames { last, kept: under_its_key(last), turns: by_key([("1", 2)]) })
  tab.reload()
  expect heading(tab) == "Bubble 1" and moves_and_cells(tab) == (4, 38)
  expect marked_bubbles(tab) == ["1"]
}

const stray_tap = (-4, 99)

test "a saved game that makes no sense is played as far as the rules allow" {
  tab = open_page()
  taps = spots([stray_tap, (1, 1)])
  store_lone_bookmark(tab, StoredTry { level: "1", taps, help: "unaided" })
  tab.reload()
  expect counter(tab) == "4 moves left"
  store_lone_bookmark(tab, StoredTry { level: "99", taps, help: "unaided" })
  tab.reload()
  expect tab.is_visible("Bubble 1") and counter(tab) == "5 moves left"
}

test "a saved game with thousands of stray taps still opens" {
  set_time_limit(120s)
  tab = open_first_version_game("1", List.filled(20_000, stray_tap) + [(1, 1)])
  expect counter(tab) == "4 moves left"
}

test "a saved promise that makes no sense doesn't mislead a hint" {
  set_time_limit(120s)
  tab = open_page()
  promised = spots(List.filled(each(2, 20_000), stray_tap) + [(0, 0)])
  store_lone_bookmark(tab, StoredTry {
    level: "1",
    taps: spots([(7, 1)]),
    help: "hinted",
    promised,
  })

  tab.reload()
  tab.click("Hint")
  expect tab.is_visible("Clear the ringed patch. The bubble can be emptied in 3 moves from here.")
}
