// The rules' tests run as native code. These see that the page's JavaScript makes the same bubbles
// as rules/golden/offered.txt.
import test_tabs { css, wait }
import ./helpers { counter, map_rows, open_page }

with test_tabs

test "a numbered bubble is the same in the browser" {
  tab = open_page()
  tab.click("Bubbles")
  tab.click("Bubble 21, 0 stars")
  expect map_rows(tab, "now")
    == ["mrrrmmsgmm", "mvrvsssgrs", "vgmmmsgrvs", "vgggmmrvrg", "mvgvvrrsgs"]
  expect tab.texts(css(".par")) == ["Par 11 · 50 cells left"] and counter(tab) == "14 moves left"
}

test "the daily bubble changes at the player's own midnight" {
  set_time_limit(120s)

  // A test starts at 09:00 UTC on March 1, when it's 23:00 on February 28 here.
  tab = open_page(time_zone: "Pacific/Honolulu")
  tab.click("Bubbles")
  tab.click(css(".daily"))
  february = map_rows(tab, "now")
  expect february == ["gsgrrsgrsr", "ssmrsssgrg", "ggmgrrrmmg", "sssmrgggss", "mmmmggggrg"]

  tab.hide()
  wait(1h)
  tab.show()
  expect map_rows(tab, "now") == february
  tab.click("Bubbles")
  tab.click(css(".daily"))
  expect map_rows(tab, "now")
    == ["ssrsgsmssg", "rsmsgrrrmm", "mgmgsrgmsr", "rgrgssmrss", "rrrrggmmms"]
}
