// The rules' tests run as native code. These see that the page's JavaScript makes the same bubbles
// as rules/golden/offered.txt.
import test_tabs { css, wait }
import ./helpers { counter, map_rows, moves_and_cells, open_code, open_page, par }
import ./picture/tints
import ./rules/codes { BubbleSize, Code }
import ./rules/free { every_kind, puzzle_for }

with test_tabs

test "a numbered bubble is the same in the browser" {
  tab = open_page()
  tab.click("Bubbles")
  tab.click("Bubble 21, 0 stars")
  expect map_rows(tab, "now")
    == ["mrrrmmsgmm", "mvrvsssgrs", "vgmmmsgrvs", "vgggmmrvrg", "mvgvvrrsgs"]
  expect tab.texts(css(".par")) == ["Par 11 · 50 cells left"] and counter(tab) == "14 moves left"
}

test "the first and the last free bubble of each kind are the same in the browser" {
  set_time_limit(120s)
  (size, serial) = (BubbleSize.all[each(0..3)], each(1, 999_999))
  tab = open_page()
  for kind in every_kind().filter(kind => kind.size == size) {
    code = Code { kind, serial }
    puzzle = puzzle_for(code)
    open_code(tab, code.text())
    expect (par(tab), moves_and_cells(tab).0) == (puzzle.par(), puzzle.move_limit)
    expect tab.texts(css(".now .cell"))
      == puzzle.board.spots()
        .sorted_by(spot => (-spot.row, spot.column))
        .map(spot => "{tints.of(puzzle.board.columns[spot.column][spot.row]).name}")
  }
}

test "the daily bubble changes at the player's own midnight" {
  set_time_limit(120s)

  // A test starts at 09:00 UTC on March 1, when it's 23:00 on February 28 here.
  tab = open_page(time_zone: "Pacific/Honolulu")
  tab.click("Bubbles")
  tab.click(css(".daily"))
  february = map_rows(tab, "now")
  expect february == ["gsgrrsgrsr", "ssmrsssgrg", "ggmgrrrmmg", "sssmrgggss", "mmmmggggrg"]

  tab.hide()
  wait(1h)
  tab.show()
  expect map_rows(tab, "now") == february
  tab.click("Bubbles")
  tab.click(css(".daily"))
  expect map_rows(tab, "now")
    == ["ssrsgsmssg", "rsmsgrrrmm", "mgmgsrgmsr", "rgrgssmrss", "rrrrggmmms"]
}
