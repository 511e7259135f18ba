// Copy link.
import test_tabs { BrowserTab, open_tab }
import ./helpers {
  click_and_wait, heading, make_moves, map_rows, moves_and_cells, open_bubble, open_code, open_page,
  par,
}

with test_tabs

// Returns the link from its path on, since a test's site has no fixed port.
fn copy_link(tab: BrowserTab) -> Text {
  click_and_wait(tab, "Copy link")
  expect tab.is_visible("Link copied.")
  link = tab.copied() else panic("nothing was copied")
  (scheme, rest) = link.cut_text("://")
  expect scheme.starts_with("http")
  "/" + (rest?.cut('/').1 else panic("the link has no path"))
}

test "a link brings back my try, and gives someone else the same bubble afresh" {
  set_time_limit(120s)
  tab = open_page()
  open_code(tab, " m4t-2718 ")
  (start, moves) = (map_rows(tab, "now"), par(tab) + 1)
  make_moves(tab, [(0, 0)])
  played = map_rows(tab, "now")
  link = copy_link(tab)
  expect link == "/?bubble=M4T-2718"
  open_bubble(tab, 1)
  tab.visit(link)
  expect map_rows(tab, "now") == played and moves_and_cells(tab).0 == moves - 1

  friend = open_tab(link, browser: "friend")
  expect heading(friend) == "Tricky M4T-2718" and map_rows(friend, "now") == start
  expect par(friend) == moves - 1 and moves_and_cells(friend) == (moves, 50)
}

test "a link has the bubble's number or date, and nothing else from the address" {
  set_time_limit(120s)
  tab = open_page()
  tab.visit("/?from=chat#top")
  open_bubble(tab, 24)
  expect copy_link(tab) == "/?bubble=24"
  tab.visit("/?from=chat&bubble=2027-01-08")
  expect copy_link(tab) == "/?bubble=2027-01-08"
}
