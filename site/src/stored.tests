// What the page tests put in the browser's storage. These shapes aren't the page's own types, so a
// change to what the page reads can't change them too. A field that's none is left out.
import json { Json }
import test_tabs { BrowserTab }

pub data StoredSpot is Json { column: Int, row: Int }

pub data StoredTry is Json {
  level: Text,
  taps: List<StoredSpot>? = none,
  help: Text? = none,
  promised: List<StoredSpot>? = none,
  is_set_aside: Bool? = none,
}

pub data StoredGames is Json {
  last: StoredTry? = none,
  kept: Map<Text, StoredTry>? = none,
  turns: Map<Text, Int>? = none,
}

pub fn spots(taps: [(Int, Int)]) -> List<StoredSpot> {
  taps.map(((column, row)) => StoredSpot { column, row })
}

// A tab that's asleep doesn't hear of a write, so pass `is_heard: false` for one of those.
pub fn store_games(tab: BrowserTab, games: StoredGames, is_heard: Bool = true) {
  tab.store(:local, "games", json.encode(games), is_heard: is_heard)
}

pub fn store_kept_try(tab: BrowserTab, kept: StoredTry, is_heard: Bool = true) {
  store_games(tab, StoredGames { kept: under_its_key(kept) }, is_heard: is_heard)
}

pub fn under_its_key(kept: StoredTry) -> Map<Text, StoredTry> {
  Map.of([kept], one => (one.level, one))
}

// The page's first version saved its one game like this.
pub fn store_lone_bookmark(tab: BrowserTab, bookmark: StoredTry) {
  tab.store(:local, "bookmark", json.encode(bookmark))
}

pub fn store_stars(tab: BrowserTab, stars: [(Text, Int)], is_heard: Bool = true) {
  tab.store(:local, "record", json.fill(`{"stars": ?}`, by_key(stars)), is_heard: is_heard)
}

pub fn store_bests(tab: BrowserTab, moves: [(Text, Int)], is_heard: Bool = true) {
  tab.store(:local, "bests", json.fill(`{"moves": ?}`, by_key(moves)), is_heard: is_heard)
}

pub fn by_key(numbers: [(Text, Int)]) -> Map<Text, Int> { Map.of(numbers, pair => pair) }
