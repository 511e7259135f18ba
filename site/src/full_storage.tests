// What becomes of a save that the browser refused.
import test_tabs { BrowserTab }
import ./helpers { click_and_wait, counter, make_moves, open_page }

with test_tabs

test "stars that were won while storage was full go in with the next move" {
  set_time_limit(120s)
  tab = open_page()
  tab.set_storage_full(true)
  make_moves(tab, [(1, 1), (4, 1), (7, 1), (0, 0)])
  tab.set_storage_full(false)
  click_and_wait(tab, "Next bubble")
  make_moves(tab, [(1, 1)])
  tab.reload()
  expect tab.is_visible("Bubble 2") and counter(tab) == "3 moves left"
  tab.click("Bubbles")
  expect tab.is_visible("3 of 72 stars")
}
