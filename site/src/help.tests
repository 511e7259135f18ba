// The dialog that says how to play.
import test_tabs { css }
import ./helpers { click_on_map, counter, open_page }

with test_tabs

test "the game ignores its keys while the help is open" {
  tab = open_page()
  click_on_map(tab, 1, 1)
  tab.click("How to play")
  expect tab.is_visible("Falling changes color.")
  tab.press("r")
  tab.press("escape")
  expect not tab.is_visible("Falling changes color.") and counter(tab) == "4 moves left"
  tab.press("r")
  expect counter(tab) == "5 moves left"
}

test "the help tells of free play, codes, links, the list, bests and the map's frames" {
  tab = open_page()
  tab.click("How to play")
  topics = ["Blow", "Fiendish", "M4T-2718", "Copy link", "My list", "Your best", "cells that fell"]
  for words in topics { expect tab.has_text(css(".help"), words) }
}

test "the help tells of One move fewer" {
  tab = open_page()
  tab.click("How to play")
  expect tab.has_text(css(".help"), "One move fewer is a challenge: after a win over par")
}

test "the help says that tries are kept" {
  tab = open_page()
  tab.click("How to play")
  expect tab.is_visible("Each bubble keeps its unfinished try.")
}

test "the help says that a restart can be undone" {
  tab = open_page()
  tab.click("How to play")
  expect tab.is_visible("A restart can be undone.")
}
