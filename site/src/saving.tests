// What a reload brings back.
import test_tabs { css, wait }
import ./helpers {
  cell, clear_lesson, click_on_map, counter, map_rows, open_bubble, open_game, open_page,
}
import ./rules/samples { pop }

with test_tabs

test "a reload keeps the moves, and doesn't forget a hint" {
  set_time_limit(120s)
  tab = open_page()
  click_on_map(tab, 1, 1)
  tab.click("Hint")
  tab.reload()
  expect counter(tab) == "4 moves left" and map_rows(tab, "now")[0] == "r..rggrggr"
  tab.click("Undo")
  tab.reload()
  expect counter(tab) == "5 moves left"
  wait(1s)
  clear_lesson(tab)
  expect tab.name_of(css(".ending .stars")) == "1 of 3 stars"
}

test "any bubble can be chosen, and choosing the current one keeps its moves" {
  tab = open_page()
  click_on_map(tab, 1, 1)
  tab.click("Bubbles")
  tab.click("Bubble 1, 0 stars, in progress")
  expect counter(tab) == "4 moves left"

  tab.click("Bubbles")
  tab.click("Bubble 24, 0 stars")
  tab.reload()
  expect tab.is_visible("Bubble 24") and tab.count(css(".now .tile")) == 60
  expect tab.texts(css(".cycle li")) == ["gold", "rose", "sky", "mint", "violet", "gold"]
}

test "the game that was played last is the one that's resumed" {
  set_time_limit(120s)
  tab = open_page()
  other = open_page()
  open_bubble(other, 2)
  expect tab.is_visible("Bubble 1")
  click_on_map(tab, 1, 1)
  other.reload()
  expect other.is_visible("Bubble 1") and counter(other) == "4 moves left"
}

test "the last move is warned of, and its pop is final, through an undo and a reload" {
  set_time_limit(120s)
  tab = open_game("1", pop[..4])
  tab.hover(cell(4, 1))
  expect tab.has_text(css(".forecast"), "Then the bubble pops!")
  click_on_map(tab, 4, 1)
  tab.press("u")
  tab.reload()
  expect tab.is_visible("Pop!") and counter(tab) == "0 moves left"

  tab.click("Bubbles")
  expect tab.is_visible("0 of 72 stars")
  tab.click("Bubble 1, 0 stars")
  expect counter(tab) == "5 moves left"
}
