// The rules' tests run as native code. These see that the page's JavaScript makes the same bubbles
// as rules/golden/offered.txt.
import test_tabs { css }
import ./helpers {
  counter, look_away, map_rows, moves_and_cells, open_bubble, open_code, open_daily, open_page, par,
}
import ./picture/tints
import ./rules/codes { BubbleSize, Code }
import ./rules/free { every_kind, puzzle_for }

with test_tabs

test "a numbered bubble is the same in the browser" {
  tab = open_page()
  open_bubble(tab, 21)
  expect map_rows(tab, "now")
    == ["mrrrmmsgmm", "mvrvsssgrs", "vgmmmsgrvs", "vgggmmrvrg", "mvgvvrrsgs"]
  expect tab.texts(css(".par")) == ["Par 11 · 50 cells left"] and counter(tab) == "14 moves left"
}

test "the first and the last free bubble of each kind are the same in the browser" {
  set_time_limit(120s)
  (size, serial) = (BubbleSize.all[each(0..3)], each(1, 999_999))
  tab = open_page()
  for kind in every_kind().filter(kind => kind.size == size) {
    code = Code { kind, serial }
    puzzle = puzzle_for(code)
    open_code(tab, code.text())
    expect (par(tab), moves_and_cells(tab).0) == (puzzle.par(), puzzle.move_limit)
    expect tab.texts(css(".now .cell"))
      == puzzle.board.spots()
        .sorted_by(spot => (-spot.row, spot.column))
        .map(spot => "{tints.of(puzzle.board.columns[spot.column][spot.row]).name}")
  }
}

test "the daily bubble changes at the player's own midnight" {
  set_time_limit(120s)

  // A test starts at 09:00 UTC on March 1, when it's 23:00 on February 28 here.
  tab = open_page(time_zone: "Pacific/Honolulu")
  open_daily(tab)
  february = map_rows(tab, "now")
  expect february == ["gsgrrsgrsr", "ssmrsssgrg", "ggmgrrrmmg", "sssmrgggss", "mmmmggggrg"]

  look_away(tab, 1h)
  expect map_rows(tab, "now") == february
  open_daily(tab)
  expect map_rows(tab, "now")
    == ["ssrsgsmssg", "rsmsgrrrmm", "mgmgsrgmsr", "rgrgssmrss", "rrrrggmmms"]
}
