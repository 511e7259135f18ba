// My list, on the shelf.
import test_tabs { css, role }
import ./helpers {
  click_and_wait, heading, listed, look_away, make_moves, moves_and_cells, my_list, open_code,
  open_page, par,
}
import ./stored { StoredGames, StoredTry, by_key, spots, store_games, store_kept_try, store_stars }

with test_tabs

test "a free bubble is listed while it has a kept try, even one that's set aside" {
  set_time_limit(120s)
  tab = open_page()
  make_moves(tab, [(1, 1)])
  open_code(tab, "S3G-1")
  expect my_list(tab).is_empty()
  make_moves(tab, [(0, 0)])
  expect my_list(tab) == ["Gentle S3G-1 in progress 0 of 3 stars"]
  tab.click("Restart")
  expect my_list(tab) == ["Gentle S3G-1 0 of 3 stars"]
  for _ in 0..2 { tab.click("Undo") }
  expect my_list(tab).is_empty()
}

test "the latest played comes first, whichever tab played it, and opens when it's chosen" {
  set_time_limit(120s)
  (tab, other) = (open_page(), open_page())
  for (player, code) in [(tab, "S3G-2"), (other, "S3G-3"), (tab, "S3G-1")] {
    open_code(player, code)
    player.click("Hint")
  }

  make_moves(other, [(0, 0)])
  tab.reload()
  tab.click("Bubbles")
  expect tab.texts(css(".my-list .code")) == ["S3G-3", "S3G-1", "S3G-2"]
  click_and_wait(tab, css(".my-list li:nth-child(3) button"))
  expect heading(tab) == "Gentle S3G-2" and tab.is_enabled("Restart")
  other.click("Bubbles")
  expect other.texts(css(".my-list .code")) == ["S3G-2", "S3G-3", "S3G-1"]
}

// A test starts on March 1.
test "earlier days follow the free bubbles, newest first, and today joins them tomorrow" {
  set_time_limit(120s)
  tab = open_page()

  // The keys "l5f-9", "M4T-007" and "25" name no bubble.
  store_stars(tab, [
    ("2027-01-08", 2), ("2027-03-01", 1), ("7", 3), ("2017-12-31", 3), ("L5F-9", 2),
    ("2027-03-05", 3), ("S3G-4", 0), ("l5f-9", 3), ("M4T-007", 3), ("25", 3), ("2027-02-08", 1),
  ])
  kept = StoredTry { level: "2027-02-08", taps: spots([(0, 0)]) }
  store_kept_try(tab, kept)
  expect my_list(tab) == [
    "Fiendish L5F-9 2 of 3 stars",
    "Daily bubble Feb 8, 2027 in progress 1 of 3 stars",
    "Daily bubble Jan 8, 2027 2 of 3 stars",
    "Daily bubble Dec 31, 2017 3 of 3 stars",
  ]

  look_away(tab, 24h)
  tab.click("Bubbles")
  expect listed(tab)[1] == "Daily bubble Mar 1, 2027 1 of 3 stars"
    and tab.is_visible("3 of 72 stars")
  tab.click(css(".my-list li:nth-child(3) button"))
  expect heading(tab) == "Daily bubble Feb 8, 2027" and moves_and_cells(tab).0 == par(tab) + 2
}

test "the list shows ten, and ten more at each press of More" {
  set_time_limit(120s)
  count = each(10, 11, 20, 25, 5000)
  tab = open_page()
  play_order = List.filled_by(count, i => ("M4T-{i + 1}", i + 1))
  store_games(tab, StoredGames { turns: by_key(play_order) })
  store_stars(tab, List.filled_by(count, i => ("M4T-{i + 1}", 1)))
  tab.click("Bubbles")
  for limit in [10, 20, 30] {
    expect tab.texts(css(".my-list .code"))
      == List.filled_by(min(limit, count), i => "M4T-{count - i}")
    expect tab.is_visible("More") == (count > limit)
    if count <= limit { break }
    tab.click("More")
    expect tab.is_focused(css(".my-list li:nth-child({limit + 1}) button"))
  }
}

test "tries that the browser refused are listed in order, and keep it once they're saved" {
  set_time_limit(120s)
  tab = open_page()
  tab.set_storage_full(true)
  for code in ["S3G-1", "S3G-2", "S3G-3", "S3G-2"] {
    open_code(tab, code)
    tab.click("Hint")
  }

  order = [2, 3, 1].map(serial => "Gentle S3G-{serial} in progress 0 of 3 stars")
  expect my_list(tab) == order
  tab.set_storage_full(false)
  tab.click(role(:button, "Mute"))
  tab.reload()
  expect my_list(tab) == order
}
