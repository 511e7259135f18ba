// The two flat maps, and playing by keyboard.
import test_tabs { BrowserTab, css, wait }
import ./helpers {
  cell, clear_lesson, click_and_wait, click_on_map, counter, map_rows, open_bubble, open_game,
  open_page, paint_at,
}
import ./picture/tints { Tint }

with test_tabs

test "the map shows the whole bubble, and the second map shows what a move would leave" {
  tab = open_page()
  expect map_rows(tab, "now") == ["rggrggrggr", "rggrggrggr", "rssrssrssr", "rrrrrrrrrr"]
  expect tab.count(css(".after .tile")) == 0

  tab.hover(cell(1, 1))
  after: List<Text> = ["r..rggrggr", "rrrrggrggr", "rrrrssrssr", "rrrrrrrrrr"]
  expect map_rows(tab, "after") == after and tab.count(css(".now .aimed")) == 2
  click_on_map(tab, 1, 1)
  expect map_rows(tab, "now") == after and tab.name_of(cell(1, 3)) == "Column 2, row 4: empty"
}

// The map has to be a lesson's, which is ten columns by four rows.
fn fallen_cells(tab: BrowserTab) -> List<(Int, Int)> {
  List.filled_by(40, i => (i % 10, i / 10)).filter(((column, row)) => {
    tab.count(css(".after .fell:nth-child({(3 - row) * 10 + column + 1})")) == 1
  })
}

test "the second map marks just the cells that fell, where they land" {
  set_time_limit(120s)
  tab = open_page()
  tab.hover(cell(4, 1))
  expect fallen_cells(tab) == [(4, 1), (5, 1), (4, 2), (5, 2)]
  tab.hover(cell(4, 2))
  expect tab.count(css(".after .tile")) == 36 and fallen_cells(tab).is_empty()
}

test "a patch at one end of the map takes in its cells at the other" {
  set_time_limit(120s)
  tab = open_page()
  for _ in 0..2 {
    clear_lesson(tab)
    click_and_wait(tab, "Next bubble")
  }

  tab.hover(cell(9, 0))
  expect tab.count(css(".now .aimed")) == 8
  expect map_rows(tab, "after") == ["..rrrrrr..", "..rrrrrr..", "ssrrrrrrss", "ssggggggss"]
}

test "pointing at a cell that's out of sight turns the bubble to it" {
  tab = open_page()
  tab.hover(cell(0, 0))
  wait(2s)
  expect paint_at(tab, 5.3, 1.2) == "rose"
}

test "the keyboard can move round the back, preview, clear and undo" {
  tab = open_page()
  for _ in 0..7 { tab.press("right") }
  expect tab.is_focused(cell(1, 1)) and tab.has_text(css(".forecast"), "Clears 2 sky cells")
  tab.press("enter")
  wait(2s)
  expect counter(tab) == "4 moves left" and tab.is_focused(cell(1, 1))
  tab.press("u")
  expect counter(tab) == "5 moves left"
  for _ in 0..5 { tab.press("up") }
  expect tab.is_focused(cell(1, 3))
  for key in ["down", "left", "left"] { tab.press(key) }
  expect tab.is_focused(cell(9, 2))
}

test "a finger previews on the map too, before it clears" {
  tab = open_page()
  tab.tap(cell(4, 1))
  expect counter(tab) == "5 moves left" and tab.count(css(".now .aimed")) == 2
  tab.tap(cell(5, 1))
  expect counter(tab) == "4 moves left"
}

test "a cell on the map melts into the neighbors of its own color" {
  tab = open_page()
  expect tab.count(css("#cell-1-2 .joins-up.joins-right:not(.joins-down, .joins-left)")) == 1
  expect tab.count(css("#cell-0-3 .joins-down.joins-left:not(.joins-up, .joins-right)")) == 1
}

test "the map and the key give each color its paint and its mark" {
  set_time_limit(120s)
  tab = open_game("24", [])
  for i, (column, row) in [(1, 0), (3, 2), (2, 1), (0, 0), (0, 1)] {
    tint = Tint.all[i]
    paint = "background-color: rgb({tint.red}, {tint.green}, {tint.blue});"
    for part in ["#cell-{column}-{row}", ".cycle li:nth-child({i + 1})"] {
      expect tab.attribute(css("{part} > span"), "style") == paint
      expect tab.attribute(css("{part} .mark path"), "d") == tint.mark
    }
  }
}

test "the keyboard's place is brought onto a smaller bubble" {
  set_time_limit(120s)
  tab = open_game("24", [])
  for key in ["left", "left", "left", "left", "left", "up", "up", "up"] { tab.press(key) }
  expect tab.is_focused(cell(11, 4))
  open_bubble(tab, 4)
  expect tab.attribute(cell(7, 2), "tabindex") == "0"
}
