import test_tabs
import ./helpers { click_on_map, counter, open_page }

with test_tabs

test "the game ignores its keys while the help is open" {
  tab = open_page()
  click_on_map(tab, 1, 1)
  tab.click("How to play")
  expect tab.is_visible("Falling changes color.")
  tab.press("r")
  tab.press("escape")
  expect not tab.is_visible("Falling changes color.") and counter(tab) == "4 moves left"
  tab.press("r")
  expect counter(tab) == "5 moves left"
}

test "muting lasts through a reload" {
  tab = open_page()
  tab.click("Mute")
  tab.reload()
  click_on_map(tab, 1, 1)
  tab.click("Unmute")
  expect tab.is_visible("Mute") and counter(tab) == "4 moves left"
}

test "nothing that's pressed at random breaks the page" {
  set_time_limit(120s)
  open_page().run_random_steps(60)
}
