import test_tabs { role }
import ./helpers { heading, make_moves, moves_and_cells, open_bubble, open_code, open_page, par }

with test_tabs

test "a typed code opens its bubble, which keeps its try like any other" {
  set_time_limit(120s)
  tab = open_page()
  open_code(tab, " m4t-2718 ")
  expect heading(tab) == "Tricky M4T-2718" and moves_and_cells(tab) == (par(tab) + 1, 50)
  make_moves(tab, [(0, 0)])
  left = moves_and_cells(tab)
  expect left.0 == par(tab)

  tab.reload()
  expect heading(tab) == "Tricky M4T-2718" and moves_and_cells(tab) == left
  if each(true, false) { open_bubble(tab, 1) }
  open_code(tab, "M4T-2718")
  expect moves_and_cells(tab) == left
  tab.click("Restart")
  expect moves_and_cells(tab).1 == 50
  tab.click("Undo")
  expect moves_and_cells(tab) == left
}

test "anything but a code is refused with a sentence, and changes nothing" {
  set_time_limit(120s)
  tab = open_page()
  make_moves(tab, [(1, 1)])
  before = tab.stored(:local, "games")
  tab.click("Bubbles")
  for typed in ["", "M6T-5", "X4T-5", "M4T-0", "M4T-007", "M4T-1000000", "2", "2027-01-08", "hur"] {
    tab.type("Code", typed)
    expect tab.count(role(:alert)) == 0
    tab.press_in("Code", "enter")
    expect tab.has_text(role(:alert), "That isn't a code. One looks like M4T-2718")
  }

  tab.click("Close")
  expect heading(tab) == "Bubble 1" and moves_and_cells(tab) == (4, 38)
  expect tab.stored(:local, "games") == before
}
