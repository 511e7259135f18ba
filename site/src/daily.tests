// The daily bubble, and what a change of day does to it.
import clock { FakeClock }
import test_tabs { BrowserTab, css }
import ./helpers {
  click_on_map, counter, heading, listed, look_away, make_moves, map_rows, open_daily, open_game,
  open_page,
}
import ./rules/samples { win_on_1_march }

with test_tabs

const noon_on_7_january = 1_799_323_200_000

fn reload_after(tab: BrowserTab, days: Int) {
  look_away(tab, 24h * days)
  tab.reload()
}

test "yesterday's bubble doesn't pass for today's"
    with Clock = FakeClock { ms: noon_on_7_january } {
  set_time_limit(120s)
  tab = open_page()
  open_daily(tab)
  make_moves(tab, [(0, 0)])
  tab.click("Bubbles")
  expect tab.name_of(css(".daily")) == "Daily bubble Jan 7, 2027 in progress 0 of 3 stars"
  reload_after(tab, 1)
  expect tab.is_enabled("Undo")
  expect heading(tab) == "Daily bubble Jan 7, 2027"

  tab.click("Bubbles")
  expect tab.name_of(css(".daily")) == "Daily bubble Jan 8, 2027 0 of 3 stars"
  tab.click(css(".daily"))
  expect heading(tab) == "Daily bubble Jan 8, 2027"
  expect tab.count(css(".now .tile")) == 50 and tab.is_disabled("Undo")
}

// A test starts on March 1 in Berlin, and on February 28 in Honolulu.
test "a daily bubble is headed as the shelf offered it, in any language and on any later day" {
  set_time_limit(120s)
  (language, zone) =
    each(("en-US", "Pacific/Honolulu"), ("de", "Europe/Berlin"), ("ja", "Pacific/Kiritimati"))
  tab = open_page(time_zone: zone, language: language)
  var headings = Set<Text>()
  for days in [1, 31, 365] {
    tab.click("Bubbles")
    offered = tab.texts(css(".daily > span:has(small)")).join("")
    tab.click(css(".daily"))
    expect heading(tab) == offered
    reload_after(tab, days)
    expect heading(tab) == offered
    headings.add(offered)
  }

  expect headings.size == 3
}

// A test starts on March 1.
test "a daily bubble that's finished the next day counts for its own day" {
  set_time_limit(120s)
  tab = open_page()
  open_daily(tab)
  make_moves(tab, win_on_1_march[..9])
  look_away(tab, 24h)
  make_moves(tab, [(0, 0)])
  expect tab.is_visible("Clear!") and tab.is_visible("Best 10")
  expect heading(tab) == "Daily bubble Mar 1, 2027"

  tab.click("Bubbles")
  expect tab.name_of(css(".daily")) == "Daily bubble Mar 2, 2027 0 of 3 stars"
  expect listed(tab) == ["Daily bubble Mar 1, 2027 3 of 3 stars"]
}

test "the daily bubble's button has room for its mark on a phone" {
  set_time_limit(120s)
  tab = open_game("2027-03-01", [(0, 0)])
  tab.click("Bubbles")
  for width in [320, 360, 481] {
    tab.resize(width, 740)
    expect tab.is_visible(css(".daily .under-way"))
      and not tab.overflows_horizontally(css(".daily"))
  }
}

test "a long date doesn't move the map when the counter loses a digit" {
  set_time_limit(120s)
  (width, height) = each((320, 740), (1280, 800))
  tab = open_game("2027-02-28", [(0, 0)])
  tab.resize(width, height)
  before = tab.bounding_box(css(".now"))
  make_moves(tab, [(5, 0)])
  expect counter(tab) == "9 moves left" and tab.bounding_box(css(".now")) == before
}

test "the daily bubble is the same after a reload" {
  tab = open_page()
  open_daily(tab)
  first = map_rows(tab, "now")
  tab.reload()
  expect tab.is_visible("Daily bubble") and first.size == 5 and map_rows(tab, "now") == first
}

test "a daily bubble's stars belong to its day" {
  set_time_limit(120s)
  tab = open_game("2027-03-01", win_on_1_march[..9])
  click_on_map(tab, 0, 0)
  tab.click("Choose another")
  expect tab.name_of(css(".daily .stars")) == "3 of 3 stars" and tab.is_visible("0 of 72 stars")

  tab.click("Close")
  look_away(tab, 24h)
  tab.click("Bubbles")
  expect tab.name_of(css(".daily .stars")) == "0 of 3 stars"
}
