import test_tabs { css, wait }
import ./helpers { click_on_map, counter, open_page, waste_moves }

with test_tabs

test "the game ignores its keys while the help is open" {
  tab = open_page()
  click_on_map(tab, 1, 1)
  tab.click("How to play")
  expect tab.is_visible("Falling changes color.")
  tab.press("r")
  tab.press("escape")
  expect not tab.is_visible("Falling changes color.") and counter(tab) == "4 moves left"
  tab.press("r")
  expect counter(tab) == "5 moves left"
}

test "the help tells of free play, codes, links, the list, bests and the map's frames" {
  tab = open_page()
  tab.click("How to play")
  topics = ["Blow", "Fiendish", "M4T-2718", "Copy link", "My list", "Your best", "cells that fell"]
  for words in topics { expect tab.has_text(css(".help"), words) }
}

test "the help tells of One move fewer" {
  tab = open_page()
  tab.click("How to play")
  expect tab.has_text(css(".help"), "One move fewer is a challenge: after a win over par")
}

test "muting lasts through a reload" {
  tab = open_page()
  tab.click("Mute")
  tab.reload()
  click_on_map(tab, 1, 1)
  tab.click("Unmute")
  expect tab.is_visible("Mute") and counter(tab) == "4 moves left"
}

test "nothing that's pressed at random breaks the page" {
  set_time_limit(120s)
  open_page().run_random_steps(60)
}

// All that a try remembers is saved, so the save shows whether a key did anything.
test "a button is grayed out only when its key would change nothing" {
  set_time_limit(120s)
  (button, key) = each(("Undo", "u"), ("Hint", "h"), ("Restart", "r"))
  tab = open_page()
  for (moves, keys) in [(0, ""), (0, "h"), (1, ""), (1, "u"), (1, "h"), (1, "h u"), (5, "")] {
    tab.press("r")
    wait(1s)
    waste_moves(tab, moves)
    for earlier in keys.words() { tab.press(earlier) }
    (was_disabled, before) = (tab.is_disabled(button), tab.stored(:local, "games"))
    tab.press(key)
    if was_disabled { expect tab.stored(:local, "games") == before }
  }
}
