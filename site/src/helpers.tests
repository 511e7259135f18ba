// Steps that the page tests share.
import test_tabs { BrowserTab, css, open_blank_tab, wait }
import ./picture/globe { Globe, reach }
import ./rules/samples { game_after, pop }
import ./stored {
  StoredGames, StoredTry, by_key, spots, store_games, store_lone_bookmark, under_its_key,
}

pub const canvas = css("canvas")

// Frames are few and small, since each takes a while without a GPU.
pub fn open_page(
  time_zone: Str = "UTC",
  language: Str = "en-US",
  browser: Str = "tab",
) -> BrowserTab {
  tab = open_blank_tab(browser: browser)
  tab.set_time_zone(time_zone)
  tab.set_language(language)
  tab.set_frame_rate(3)
  tab.resize(400, 800)
  tab.visit("/")
  wait(1s)
  tab
}

// Returns where a point of a lesson's grid is on the canvas, before the bubble has been turned.
pub fn place_of(tab: BrowserTab, across: F64, up: F64) -> (F64, F64) {
  point = Globe { columns: 10, rows: 4, facing: 5.0 }.project(across, up)
  scale = tab.bounding_box(canvas).width / 2.0 / reach
  ((point.x + reach) * scale, (point.y + reach) * scale)
}

pub fn point_at_cell(tab: BrowserTab, column: Int, row: Int) {
  (x, y) = place_of(tab, F64(column) + 0.5, F64(row) + 0.5)
  tab.point_at(canvas, x, y)
}

pub fn click_cell(tab: BrowserTab, column: Int, row: Int) {
  point_at_cell(tab, column, row)
  tab.pointer_down()
  tab.pointer_up()
  wait(2s)
}

pub fn touch_cell(tab: BrowserTab, column: Int, row: Int) {
  (x, y) = place_of(tab, F64(column) + 0.5, F64(row) + 0.5)
  tab.finger_down(canvas, x, y)
  tab.finger_up()
  wait(2s)
}

// Names the color that's painted at a point of a lesson's grid.
pub fn paint_at(tab: BrowserTab, across: F64, up: F64) -> Str {
  wait(400ms)
  (x, y) = place_of(tab, across, up)
  color = tab.color_at(canvas, x, y)
  if color.a < 150 { return "nothing" }
  if color.b > color.r + 60 { return "sky" }
  if color.g > color.b + 40 { return "gold" }
  if color.r > color.g + 60 { "rose" } else { "something else" }
}

pub fn heading(tab: BrowserTab) -> Text { tab.texts(css(".heading h2")).join("") }

pub fn advice(tab: BrowserTab) -> Text { tab.texts(css(".advice")).join("") }

pub fn par(tab: BrowserTab) -> Int {
  tab.texts(css(".par")).join("").words().list()[1].to_int() else panic("there's no par")
}

pub fn best(tab: BrowserTab) -> Text { tab.texts(css(".par .best")).join("") }

pub fn counter(tab: BrowserTab) -> Text { tab.texts(css(".counter")).join("") }

// Returns how many of each are left.
pub fn moves_and_cells(tab: BrowserTab) -> (Int, Int) {
  moves = tab.texts(css(".counter strong")).join("").to_int() else panic("there's no counter")
  (moves, tab.count(css(".now .tile")))
}

// This clears either of the first two lessons.
pub fn clear_lesson(tab: BrowserTab) {
  for (column, row) in [(2, 1), (4, 1), (7, 1), (4, 0)] { click_cell(tab, column, row) }
}

pub fn cell(column: Int, row: Int) -> Text { css("#cell-{column}-{row}") }

pub fn click_on_map(tab: BrowserTab, column: Int, row: Int) {
  tab.click(cell(column, row))
  wait(2s)
}

// Reads a map that's ten columns wide, with the first letter of each color and a dot for no cell.
pub fn map_rows(tab: BrowserTab, map: Str) -> List<Text> {
  letters = tab.texts(css(".{map} .cell"))
    .map(name => if name.is_empty() { "." } else { name.first_bytes(1) })
  letters.chunks(10).map(row => row.join(""))
}

// Opens a game part of the way through, or at its end, which is quicker than playing it. It's
// stored as the page would have saved it, but a win's stars and best aren't.
pub fn open_game(key: Str, taps: [(Int, Int)]) -> BrowserTab {
  last = StoredTry {
    level: key,
    taps: spots(taps),
    help: "unaided",
    promised: some([]),
    is_set_aside: false,
  }

  is_kept = not taps.is_empty() and game_after(key, taps).outcome() == :playing
  kept = if is_kept { under_its_key(last) } else { Map<Text, StoredTry>() }
  tab = open_page()
  store_games(tab, StoredGames { last, kept, turns: by_key([(key, 1)]) })
  tab.reload()
  tab
}

// The same, as the page's first version would have saved it.
pub fn open_first_version_game(key: Str, taps: [(Int, Int)], browser: Str = "tab") -> BrowserTab {
  tab = open_page(browser: browser)
  store_lone_bookmark(tab, StoredTry { level: key, taps: spots(taps), help: "unaided" })
  tab.reload()
  tab
}

pub fn make_moves(tab: BrowserTab, taps: [(Int, Int)]) {
  for (column, row) in taps { click_on_map(tab, column, row) }
}

// Five of these moves pop the first lesson.
pub fn waste_moves(tab: BrowserTab, count: Size) { make_moves(tab, pop[..count]) }

// The board ignores clicks for a moment after this button has uncovered it.
pub fn click_and_wait(tab: BrowserTab, button: Str) {
  tab.click(button)
  wait(1s)
}

pub fn open_bubble(tab: BrowserTab, number: Int) {
  tab.click("Bubbles")
  click_and_wait(tab, css(".level:nth-child({number})"))
}

// Opens bubble 1 from another bubble, so that it has whatever try is kept.
pub fn leave_and_come_back(tab: BrowserTab) {
  for number in [2, 1] { open_bubble(tab, number) }
}

pub fn open_daily(tab: BrowserTab) {
  tab.click("Bubbles")
  click_and_wait(tab, css(".daily"))
}

pub fn follow_link(tab: BrowserTab, name: Str) {
  tab.visit("/?bubble={name}")
  wait(1s)
}

pub fn open_code(tab: BrowserTab, typed: Str) {
  tab.click("Bubbles")
  tab.type("Code", typed)
  click_and_wait(tab, "Open")
}

// A hidden tab draws no frames, so even a long time passes quickly.
pub fn look_away(tab: BrowserTab, time: Duration) {
  tab.hide()
  wait(time)
  tab.show()
}

pub fn warns_of_unsaved_changes(tab: BrowserTab) -> Bool {
  tab.has_text(css("body"), "couldn't be saved")
}

// Lists the numbered bubbles that the shelf marks, and sees that a screen reader is told the same.
pub fn marked_bubbles(tab: BrowserTab) -> List<Text> {
  tab.click("Bubbles")
  seen = tab.texts(css(".level:has(.under-way) strong"))
  expect tab.texts(css(`.level[aria-label$=", in progress"] strong`)) == seen
  click_and_wait(tab, "Close")
  seen
}

// Reads the list on the open shelf, as a screen reader would.
pub fn listed(tab: BrowserTab) -> List<Text> {
  List.filled_by(
    tab.count(css(".my-list li")),
    i => tab.name_of(css(".my-list li:nth-child({i + 1}) button")),
  )
}

pub fn my_list(tab: BrowserTab) -> List<Text> {
  tab.click("Bubbles")
  rows = listed(tab)
  click_and_wait(tab, "Close")
  rows
}
