// No claim says that the move which is made is the one on the screen, so these watch the screen for
// a move that wasn't meant.
import test_tabs { BrowserTab, css, wait }
import ./helpers { canvas, cell, counter, map_rows, open_game, open_page, place_of, point_at_cell }
import ./rules/samples { Taps, pop, win_at_par, win_over_par }

with test_tabs

type Column = Int where 3 <= it <= 6
type Row = Int where 0 <= it <= 3

// What comes before a press. Each of these changes the preview, or leaves it behind.
type Approach =
  | rest
  | point_on_bubble(Column, Row)
  | point_on_map(Column, Row)
  | hint
  | arrow
  | undo

type Press = click | enter | touch_bubble(Column, Row) | touch_map(Column, Row)
type Turns = List<(Approach, Press)> where 2 <= it.size <= 3

fn middle_of(tab: BrowserTab, column: Column, row: Row) -> (F64, F64) {
  place_of(tab, F64(column) + 0.5, F64(row) + 0.5)
}

fn approach(tab: BrowserTab, how: Approach) {
  match how {
    :rest => {}
    :point_on_bubble(column, row) => {
      (x, y) = middle_of(tab, column, row)
      tab.point_at(canvas, x, y)
    }
    :point_on_map(column, row) => tab.hover(cell(column, row))
    :hint => tab.press("h")
    :arrow => tab.press("left")
    :undo => tab.press("u")
  }

  wait(1s)
}

fn press(tab: BrowserTab, how: Press) {
  match how {
    :click => {
      tab.pointer_down()
      tab.pointer_up()
    }
    :enter => tab.press("enter")
    :touch_bubble(column, row) => {
      (x, y) = middle_of(tab, column, row)
      tab.finger_down(canvas, x, y)
      tab.finger_up()
    }
    :touch_map(column, row) => tab.tap(cell(column, row))
  }

  wait(2s)
}

test "a press that costs a move leaves the board that was previewed before it" (turns: Turns) {
  set_time_limit(120s)
  tab = open_page()
  tab.set_frame_rate(1)
  approach(tab, :point_on_bubble(4, 0))
  for (lead_up, how) in turns {
    approach(tab, lead_up)
    (moves, board, foretold) = (counter(tab), map_rows(tab, "now"), map_rows(tab, "after"))
    press(tab, how)
    expect map_rows(tab, "now") == if counter(tab) == moves { board } else { foretold }
  }
}

// These buttons go away when they're clicked, which leaves the board under the mouse. What lies
// under each depends on the window, so this tries both the bubble and the map.
test "whatever uncovers the board, a click just after it makes no move, and a later one does" {
  set_time_limit(120s)
  ways: List<(Taps, List<Text>)> = [
    (win_at_par, ["Next bubble"]),
    (win_at_par, ["Play again"]),
    (win_over_par, ["One move fewer"]),
    (pop, ["Try again"]),
    ([], ["Bubbles", "Bubble 2, 0 stars"]),
    ([], ["Bubbles", "Bubble 1, 0 stars"]),
    ([], ["Bubbles", css(".daily")]),
    ([], ["Bubbles", "Close"]),
    ([], ["How to play", "Close"]),
  ]
  (taps, buttons) = ways[each(0..ways.size)]
  tab = open_game("1", taps)
  for button in buttons { tab.click(button) }
  moves = counter(tab)
  wait(300ms)
  point_at_cell(tab, 4, 1)
  tab.pointer_down()
  tab.pointer_up()
  tab.click(cell(4, 1))
  expect counter(tab) == moves
  wait(300ms)
  tab.click(cell(4, 1))
  expect counter(tab) != moves
}
