// Opening a link.
import clock { FakeClock }
import test_tabs { css }
import ./helpers {
  advice, click_and_wait, follow_link, heading, listed, make_moves, moves_and_cells, open_bubble,
  open_first_version_game, open_page, par,
}

with test_tabs

const noon_on_9_january = 1_799_496_000_000

test "a link to no bubble says so, opens the game played last, and changes nothing" {
  set_time_limit(120s)
  tab = open_page()
  make_moves(tab, [(1, 1)])
  before = tab.stored(:local, "games")
  for name in ["25", "0", "", "02", "%2B2", "M4T-007", "M6T-5", "2027-02-30", "2027-1-8", "%E9%"] {
    follow_link(tab, name)
    expect advice(tab).starts_with("There's no such bubble")
    expect heading(tab) == "Bubble 1" and moves_and_cells(tab) == (4, 38)
  }

  expect tab.stored(:local, "games") == before
  if each(true, false) { tab.reload() } else { make_moves(tab, [(4, 1)]) }
  expect advice(tab).starts_with("Empty the bubble.")
}

test "an earlier day's link opens it, and a later day's doesn't"
    with Clock = FakeClock { ms: noon_on_9_january } {
  set_time_limit(120s)
  tab = open_page()
  follow_link(tab, "2027-01-08")
  expect heading(tab) == "Daily bubble Jan 8, 2027"
  expect par(tab) == 10 and moves_and_cells(tab) == (13, 50)
  make_moves(tab, [(0, 0)])
  open_bubble(tab, 2)
  tab.reload()
  expect heading(tab) == "Bubble 2"

  tab.click("Bubbles")
  expect listed(tab) == ["Daily bubble Jan 8, 2027 in progress 0 of 3 stars"]
  click_and_wait(tab, css(".my-list li button"))
  expect moves_and_cells(tab).0 == 12

  follow_link(tab, "2027-01-10")
  expect advice(tab).starts_with("The bubble for Jan 10, 2027 isn't out yet")
  expect heading(tab) == "Daily bubble Jan 8, 2027" and moves_and_cells(tab).0 == 12
}

// A test starts on March 1 in Berlin, and on February 28 in Honolulu.
test "a day's link opens from the player's own midnight" {
  set_time_limit(120s)
  (zone, opened) =
    each(("Europe/Berlin", "Daily bubble Mar 1, 2027"), ("Pacific/Honolulu", "Bubble 1"))
  tab = open_page(time_zone: zone)
  follow_link(tab, "2027-03-01")
  expect heading(tab) == opened
}

test "the earliest day and the latest are like any others" {
  set_time_limit(120s)
  tab = open_page()
  follow_link(tab, "0001-01-01")
  expect heading(tab).starts_with("Daily bubble Jan 1") and moves_and_cells(tab).1 == 50
  follow_link(tab, "9999-12-31")
  expect advice(tab).starts_with("The bubble for Dec 31, 9999 isn't out yet")
}

test "a link loses no kept try, whether that's its own, set aside or the first version's" {
  set_time_limit(120s)
  tab = open_first_version_game("2", [(1, 1)])
  follow_link(tab, "m4t-2718")
  expect heading(tab) == "Tricky M4T-2718"
  make_moves(tab, [(0, 0)])
  left = moves_and_cells(tab)
  tab.click("Restart")

  follow_link(tab, "2")
  expect heading(tab) == "Bubble 2" and moves_and_cells(tab) == (3, 38)
  follow_link(tab, "M4T-2718")
  tab.click("Undo")
  expect moves_and_cells(tab) == left
}

test "a reload keeps a win that a link led to, and the link then starts afresh with its stars" {
  set_time_limit(120s)
  tab = open_page()
  follow_link(tab, "3")
  make_moves(tab, [(0, 0), (4, 0), (4, 0)])
  tab.reload()
  expect tab.is_visible("Clear!") and tab.address() == "/"
  follow_link(tab, "3")
  expect tab.texts(css(".par")) == ["Par 3 · Best 3 · 40 cells left"]
  tab.click("Bubbles")
  expect tab.is_visible("3 of 72 stars")
}
