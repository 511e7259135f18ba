// Muting, heard by a fake speaker.
import test_tabs { wait }
import ./helpers {
  click_and_wait, click_on_map, counter, make_moves, open_game, open_page, waste_moves,
}
import ./rules/samples { win_at_par }
import ./state/sound { Speaker }

type Ear {}

Ear is Speaker {
  fn start_note(self, _delay: F64, _from: F64, _to: F64, _length: F64) {}
}

with test_tabs, Speaker = Ear {}

test "a muted page starts no note until it's unmuted" {
  set_time_limit(120s)
  tab = open_page()
  tab.click("Mute")
  make_moves(tab, [(1, 1)])
  expect Speaker.start_note.calls.size == 0
  tab.click("Unmute")
  make_moves(tab, [(4, 1)])

  // One is for the patch, and one for the row that the cells above it fall.
  expect Speaker.start_note.calls.size == 2
}

test "a muted page is silent through a win, a pop and a solution" {
  set_time_limit(120s)
  tab = open_game("1", win_at_par[..3])
  tab.click("Mute")
  make_moves(tab, [(0, 0)])
  click_and_wait(tab, "Play again")
  waste_moves(tab, 5)
  tab.click("Watch a solution")
  wait(10s)
  expect tab.is_visible("Your turn") and Speaker.start_note.calls.size == 0
}

test "muting lasts through a reload" {
  tab = open_page()
  tab.click("Mute")
  tab.reload()
  click_on_map(tab, 1, 1)
  tab.click("Unmute")
  expect tab.is_visible("Mute") and counter(tab) == "4 moves left"
}
