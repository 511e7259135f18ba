// One move fewer, as the player meets it.
import test_tabs { BrowserTab, css, open_blank_tab, open_tab, wait }
import ./helpers {
  click_and_wait, follow_link, heading, leave_and_come_back, make_moves, map_rows, marked_bubbles,
  moves_and_cells, open_bubble, open_code, open_game, open_page, waste_moves,
}
import ./rules/samples { win_at_par, win_over_par, win_under_par_on_21 }

with test_tabs

// This wins bubble 1 with its last move, and takes the challenge of doing it in four.
fn open_first_challenge() -> BrowserTab {
  tab = open_game("1", win_over_par[..4])
  make_moves(tab, win_over_par[4..])
  click_and_wait(tab, "One move fewer")
  tab
}

fn score(tab: BrowserTab) -> Text { tab.texts(css(".par")).join("") }

fn result_buttons(tab: BrowserTab) -> List<Text> { tab.texts(css(".ending button")) }

test "a challenge is the same board with one move fewer, and lasts through a reload" {
  set_time_limit(120s)
  tab = open_page()
  start = map_rows(tab, "now")
  make_moves(tab, win_over_par)
  expect result_buttons(tab) == ["Next bubble", "Play again", "One move fewer"]
  click_and_wait(tab, "One move fewer")
  for _ in 0..2 {
    expect heading(tab) == "Bubble 1 Challenge" and score(tab) == "Par 4 · Best 5 · 40 cells left"
    expect moves_and_cells(tab) == (4, 40) and tab.count(css(".pips span")) == 4
    expect map_rows(tab, "now") == start and tab.is_disabled("Undo") and tab.is_disabled("Restart")
    tab.reload()
  }

  tab.click("Bubbles")
  expect tab.is_visible("2 of 72 stars")
}

test "winning a challenge leads to the next, to the usual moves, or by Restart to itself" {
  set_time_limit(120s)
  tab = open_page()
  open_bubble(tab, 4)
  make_moves(tab, [(0, 0), (0, 0), (0, 0), (1, 0), (5, 0), (5, 0), (6, 0)])
  click_and_wait(tab, "One move fewer")
  expect moves_and_cells(tab) == (6, 24)
  make_moves(tab, [(0, 0), (0, 0), (0, 0), (5, 1), (5, 1), (1, 0)])
  expect tab.name_of(css(".ending .stars")) == "2 of 3 stars" and tab.is_visible("Best 6")

  (button, moves, title) = each(
    ("One move fewer", 5, "Bubble 4 Challenge"),
    ("Play again", 7, "Bubble 4"),
    ("Restart", 6, "Bubble 4 Challenge"),
  )
  click_and_wait(tab, button)
  for _ in 0..2 {
    expect moves_and_cells(tab) == (moves, 24) and heading(tab) == title and tab.is_disabled("Undo")
    tab.reload()
  }
}

test "a challenge that pops can be tried again, and costs no stars or best" {
  set_time_limit(120s)
  tab = open_first_challenge()
  waste_moves(tab, 4)
  expect tab.is_visible("Pop!") and result_buttons(tab) == ["Try again", "Watch a solution"]
  click_and_wait(tab, "Try again")
  expect moves_and_cells(tab) == (4, 40)
  waste_moves(tab, 4)
  tab.reload()
  expect tab.is_visible("Pop!") and heading(tab) == "Bubble 1 Challenge"

  tab.click("Bubbles")
  click_and_wait(tab, "Bubble 1, 2 stars")
  expect moves_and_cells(tab) == (5, 40) and heading(tab) == "Bubble 1"
  expect score(tab) == "Par 4 · Best 5 · 40 cells left"
}

test "an unfinished challenge is its bubble's kept try, and its restart can be undone" {
  set_time_limit(120s)
  tab = open_first_challenge()
  make_moves(tab, [(1, 1)])
  open_bubble(tab, 2)
  tab.reload()
  expect heading(tab) == "Bubble 2" and marked_bubbles(tab) == ["1"]
  open_bubble(tab, 1)
  expect heading(tab) == "Bubble 1 Challenge" and moves_and_cells(tab) == (3, 38)
  click_and_wait(tab, "Restart")
  if each(false, true) { leave_and_come_back(tab) }
  expect heading(tab) == "Bubble 1 Challenge" and moves_and_cells(tab) == (4, 40)
  tab.click("Undo")
  expect moves_and_cells(tab) == (3, 38)
}

test "a challenge with no move is kept only if it has had a hint" {
  set_time_limit(120s)
  tab = open_first_challenge()
  open_bubble(tab, 1)
  expect moves_and_cells(tab) == (4, 40)

  (has_hint, moves, title) = each((false, 5, "Bubble 1"), (true, 4, "Bubble 1 Challenge"))
  if has_hint { tab.click("Hint") }
  open_bubble(tab, 2)
  expect marked_bubbles(tab).has("1") == has_hint
  open_bubble(tab, 1)
  expect moves_and_cells(tab) == (moves, 40) and heading(tab) == title
}

test "a link leaves a challenge that hasn't begun for the ordinary bubble" {
  set_time_limit(120s)
  tab = open_page()
  make_moves(tab, win_over_par)
  click_and_wait(tab, "One move fewer")
  follow_link(tab, "1")
  expect heading(tab) == "Bubble 1" and moves_and_cells(tab) == (5, 40) and tab.is_visible("Best 5")
}

test "a link opens a restarted challenge as a challenge, whose restart can still be undone" {
  set_time_limit(120s)
  tab = open_page()
  make_moves(tab, win_over_par)
  click_and_wait(tab, "One move fewer")
  make_moves(tab, [(1, 1)])
  click_and_wait(tab, "Restart")
  follow_link(tab, "1")
  expect heading(tab) == "Bubble 1 Challenge" and moves_and_cells(tab) == (4, 40)
  tab.click("Undo")
  expect moves_and_cells(tab) == (3, 38)
}

test "a hint asks for an undo that the ordinary bubble doesn't need" {
  set_time_limit(120s)
  tab = open_first_challenge()
  make_moves(tab, [(1, 2)])
  tab.click("Hint")
  expect tab.is_visible("No way was found from here. Undo 1 move, and there is one.")

  ordinary = open_tab("/", browser: "friend")
  make_moves(ordinary, [(1, 2)])
  ordinary.click("Hint")
  expect ordinary.is_visible(
    "Clear the ringed patch. The bubble can be emptied in 4 moves from here."
  )
}

test "a hinted win of a free bubble leads to an unaided challenge, whose link is the bubble's" {
  set_time_limit(120s)
  tab = open_page()
  open_code(tab, "S3G-1")
  tab.click("Hint")
  route = [(2, 2), (0, 0), (0, 0), (4, 1), (3, 0), (1, 0), (1, 0), (7, 0)]
  make_moves(tab, route)
  click_and_wait(tab, "One move fewer")
  expect heading(tab) == "Gentle S3G-1 Challenge" and moves_and_cells(tab) == (7, 32)
  expect score(tab) == "Par 6 · 32 cells left" and tab.is_disabled("Restart")

  click_and_wait(tab, "Copy link")
  expect tab.copied() is some(link) and link.ends_with("/?bubble=S3G-1")
  friend = open_tab("/?bubble=S3G-1", browser: "friend")
  expect heading(friend) == "Gentle S3G-1" and moves_and_cells(friend) == (9, 32)
}

test "a win at par or under it offers no challenge, though it had moves to spare" {
  set_time_limit(120s)
  tab = if each(true, false) {
    open_game("1", win_at_par)
  } else {
    open_game("21", win_under_par_on_21)
  }

  expect result_buttons(tab) == ["Next bubble", "Play again"]
}

test "a challenge won at par is the last, and earns what an ordinary win would" {
  set_time_limit(120s)
  (has_hint, total, best) = each((false, 3, "Best 4"), (true, 2, "Best 5"))
  tab = open_first_challenge()
  if has_hint { tab.click("Hint") }
  make_moves(tab, win_at_par)
  expect result_buttons(tab) == ["Next bubble", "Play again"] and tab.is_visible(best)
  tab.click("Bubbles")
  expect tab.is_visible("{total} of 72 stars")
  click_and_wait(tab, "Bubble 1, {total} stars")
  expect moves_and_cells(tab) == (5, 40) and heading(tab) == "Bubble 1"
}

test "a challenge's solution is shown with the shorter counter, and leads to no other" {
  set_time_limit(120s)
  tab = open_first_challenge()
  waste_moves(tab, 4)
  tab.click("Watch a solution")
  expect moves_and_cells(tab) == (4, 40)
  wait(10s)
  expect tab.is_visible("That's one way, in 4 moves.") and result_buttons(tab) == ["Try again"]
  if each(true, false) { tab.click("Try again") } else { tab.reload() }
  expect moves_and_cells(tab) == (4, 40) and heading(tab) == "Bubble 1 Challenge"
}

test "the result's three buttons are whole on a phone, and nothing overlaps them" {
  set_time_limit(120s)
  tab = open_blank_tab()
  if each(true, false) { tab.add_touch_screen() }
  tab.set_frame_rate(3)
  tab.resize(360, 740)
  tab.visit("/")
  wait(1s)
  make_moves(tab, win_over_par)
  for (width, height) in [(360, 740), (320, 568), (844, 390)] {
    tab.resize(width, height)
    wait(1s)
    expect not tab.overflows_horizontally(css("html, .ending button"))
    (stage, buttons) = (tab.bounding_box(css(".stage")), tab.bounding_boxes(css(".ending button")))
    parts =
      tab.bounding_boxes(css(".ending :is(.stars, h2, p, button), main > :not(.stage, .maps)"))
    expect buttons.size == 3
    for box in buttons {
      expect stage.x <= box.x and box.x + box.width <= min(stage.x + stage.width, F64(width))
      expect stage.y <= box.y and box.y + box.height <= min(stage.y + stage.height, F64(height))
      expect parts.filter(part => part.overlaps(box)) == [box]
    }
  }
}

test "a daily bubble's challenge counts from the moves used, and doesn't move the map on a phone" {
  set_time_limit(120s)
  taps = [
    (0, 4), (1, 0), (0, 1), (8, 2), (6, 2), (5, 2), (0, 0), (2, 0), (3, 0), (0, 0), (9, 0), (5, 0),
  ]
  tab = open_game("2027-01-08", taps)
  tab.resize(each(320, 360), 740)
  before = tab.bounding_box(css(".now"))
  expect result_buttons(tab) == ["Choose another", "Play again", "One move fewer"]
  click_and_wait(tab, "One move fewer")
  expect heading(tab) == "Daily bubble Jan 8, 2027 Challenge" and moves_and_cells(tab) == (11, 50)
  expect tab.bounding_box(css(".now")) == before
}

// Both tabs make the same move, so only the counter tells their tries apart.
test "where one tab has a challenge and another the ordinary bubble, the later save is kept" {
  set_time_limit(120s)
  ordinary = open_page()
  challenged = open_first_challenge()
  (first, second, moves) = each((ordinary, challenged, 3), (challenged, ordinary, 4))
  for tab in [first, second] { make_moves(tab, [(1, 1)]) }
  expect moves_and_cells(ordinary) == (4, 38) and moves_and_cells(challenged) == (3, 38)
  open_bubble(first, 1)
  expect moves_and_cells(first) == (moves, 38)
}

test "a challenge that couldn't be saved goes in with the next save that works" {
  set_time_limit(120s)
  tab = open_game("1", win_over_par)
  tab.set_storage_full(true)
  click_and_wait(tab, "One move fewer")
  make_moves(tab, [(1, 1)])
  tab.set_storage_full(false)
  open_bubble(tab, 2)
  tab.reload()
  open_bubble(tab, 1)
  expect heading(tab) == "Bubble 1 Challenge" and moves_and_cells(tab) == (3, 38)
}
