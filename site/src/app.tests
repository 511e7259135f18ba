// A game on the bubble itself: moves by mouse and finger, undo, a win and a pop.
import test_tabs { css, wait }
import ./helpers {
  advice, canvas, clear_lesson, click_cell, counter, map_rows, open_bubble, open_game, open_page,
  paint_at, place_of, point_at_cell, touch_cell, waste_moves,
}
import ./rules/samples { win_at_par }

with test_tabs

test "the first bubble is gold over sky over rose" {
  tab = open_page()
  expect [3.5, 2.5, 1.5, 0.5].map(up => paint_at(tab, 5.0, up)) == ["gold", "gold", "sky", "rose"]
  expect counter(tab) == "5 moves left"
  expect tab.texts(css(".par")) == ["Par 4 · 40 cells left"]
}

test "clearing a sky patch drops the gold one, which turns rose" {
  tab = open_page()
  click_cell(tab, 4, 1)
  expect [3.5, 2.5, 1.5].map(up => paint_at(tab, 5.0, up)) == ["nothing", "rose", "rose"]
  expect counter(tab) == "4 moves left"
  expect tab.texts(css(".par")) == ["Par 4 · 38 cells left"]
  expect tab.count(css(".pips span")) == 5 and tab.count(css(".pips .spent")) == 1
}

test "emptying a bubble leads on to the next" {
  set_time_limit(120s)
  tab = open_page()
  clear_lesson(tab)
  expect tab.is_visible("You emptied it in 4 moves.")
  tab.click("Next bubble")
  expect tab.is_visible("Bubble 2") and counter(tab) == "4 moves left"
}

test "the advice tells of a new color on the first bubble that has it" {
  set_time_limit(120s)
  tab = open_page()
  open_bubble(tab, 7)
  expect advice(tab) == "The cycle has four colors now."
  open_bubble(tab, 8)
  expect advice(tab) == "Look for a fall that makes patches join."
  open_bubble(tab, 19)
  expect advice(tab) == "The cycle has five colors now."
}

test "a bubble pops when its moves run out, and can be tried again" {
  set_time_limit(120s)
  tab = open_page()
  for (column, row) in [(4, 2), (2, 2), (7, 2), (2, 1)] { click_cell(tab, column, row) }
  expect counter(tab) == "1 move left"
  click_cell(tab, 4, 1)
  expect tab.is_visible("The moves ran out with 24 cells to go.") and tab.is_disabled("Undo")
  expect paint_at(tab, 5.0, 0.5) == "nothing"

  tab.click("Try again")
  expect counter(tab) == "5 moves left" and not tab.is_visible("Pop!")
}

test "a click on an emptied spot costs nothing, and undo gives a move back" {
  tab = open_page()
  click_cell(tab, 4, 2)
  click_cell(tab, 4, 2)
  expect counter(tab) == "4 moves left"
  tab.click("Undo")
  expect counter(tab) == "5 moves left" and paint_at(tab, 5.0, 2.5) == "gold"
}

test "a finger has to tap a patch twice" {
  tab = open_page()
  touch_cell(tab, 4, 2)
  touch_cell(tab, 4, 1)
  expect counter(tab) == "5 moves left"
  touch_cell(tab, 5, 1)
  expect counter(tab) == "4 moves left"
}

test "after a finger's move, the patch that falls into its place has to be previewed too" {
  set_time_limit(120s)
  tab = open_page()
  for _ in 0..3 { touch_cell(tab, 4, 1) }
  expect counter(tab) == "4 moves left" and tab.has_text(css(".forecast"), "rose cells")
}

test "the canvas shows a fall on its way" {
  set_time_limit(120s)
  tab = open_page()
  point_at_cell(tab, 4, 1)
  tab.set_frame_rate(30)
  tab.pointer_down()
  tab.pointer_up()

  // By the time that this looks, the gold patch has left the top of its row, but not the bottom.
  expect paint_at(tab, 5.0, 3.85) == "nothing"
  (x, y) = place_of(tab, 5.0, 3.1)
  expect tab.color_at(canvas, x, y).a > 150
}

test "the grid keeps its rows when the top one has been emptied" {
  tab = open_game("1", [(0, 0)])
  expect map_rows(tab, "now") == ["..........", ".rr.rr.rr.", ".rr.rr.rr.", ".gg.gg.gg."]
  wait(1s)
  expect [3.5, 2.5, 0.5].map(up => paint_at(tab, 5.0, up)) == ["nothing", "rose", "gold"]
}

test "a drag turns the bubble, and clears nothing" {
  tab = open_page()
  point_at_cell(tab, 5, 1)
  tab.pointer_down()
  point_at_cell(tab, 4, 1)
  wait(1s)
  tab.pointer_up()
  expect counter(tab) == "5 moves left"
  expect paint_at(tab, 5.5, 1.15) == "rose" and paint_at(tab, 3.8, 1.2) == "sky"
}

test "a touch that's interrupted clears nothing" {
  tab = open_page()
  touch_cell(tab, 4, 1)
  (x, y) = place_of(tab, 4.5, 1.5)
  tab.finger_down(canvas, x, y)
  tab.cancel_touch()
  expect counter(tab) == "5 moves left"
  touch_cell(tab, 4, 1)
  expect counter(tab) == "4 moves left"
}

test "a right click clears nothing" {
  tab = open_page()
  tab.right_click(canvas)
  expect counter(tab) == "5 moves left"
}

test "a double click makes one move, though another patch falls under the pointer" {
  tab = open_page()
  point_at_cell(tab, 4, 1)
  tab.double_click(canvas)
  wait(2s)
  expect counter(tab) == "4 moves left"
}

test "a double click on Next bubble makes no move in that bubble, though the mouse shifts" {
  set_time_limit(120s)
  tab = open_game("1", win_at_par)
  (button, bubble) = (tab.bounding_box("Next bubble"), tab.bounding_box(canvas))
  tab.click("Next bubble")
  wait(150ms)
  tab.point_at(canvas, bubble.width / 2.0 + 1.0, button.y + button.height / 2.0 - bubble.y)
  tab.pointer_down()
  tab.pointer_up()
  expect tab.is_visible("Bubble 2") and counter(tab) == "4 moves left"
}

test "an undo in the middle of a fall puts everything back, and the next click counts" {
  tab = open_page()
  point_at_cell(tab, 4, 1)
  tab.pointer_down()
  tab.pointer_up()
  tab.press("u")
  expect counter(tab) == "5 moves left"
  click_cell(tab, 4, 2)
  expect counter(tab) == "4 moves left" and paint_at(tab, 5.0, 1.5) == "sky"
}

test "the game is the same with less motion" {
  tab = open_page()
  tab.set_reduced_motion(true)
  click_cell(tab, 4, 1)
  expect [3.5, 1.5].map(up => paint_at(tab, 5.0, up)) == ["nothing", "rose"]
}

test "a bubble whose front has been emptied turns to show what's left" {
  set_time_limit(120s)
  tab = open_page()
  open_bubble(tab, 3)
  for (column, row) in [(4, 2), (4, 0)] { click_cell(tab, column, row) }
  wait(1s)
  expect paint_at(tab, 5.25, 2.5) == "gold" and paint_at(tab, 5.25, 1.5) == "sky"
}

test "nothing that's pressed at random breaks the page" {
  set_time_limit(120s)
  open_page().run_random_steps(60)
}

// All that a try remembers is saved, so the save shows whether a key did anything.
test "a button is grayed out only when its key would change nothing" {
  set_time_limit(120s)
  (button, key) = each(("Undo", "u"), ("Hint", "h"), ("Restart", "r"))
  tab = open_page()
  for (moves, keys) in [(0, ""), (0, "h"), (1, ""), (1, "u"), (1, "h"), (1, "h u"), (5, "")] {
    tab.press("r")
    wait(1s)
    waste_moves(tab, moves)
    for earlier in keys.words() { tab.press(earlier) }
    (was_disabled, before) = (tab.is_disabled(button), tab.stored(:local, "games"))
    tab.press(key)
    if was_disabled { expect tab.stored(:local, "games") == before }
  }
}
