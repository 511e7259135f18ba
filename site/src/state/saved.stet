// The browser's storage. The stars are shared by all tabs, but each tab plays its own game, and the
// one that moved last is the one that's resumed.
import storage
import ../rules/levels { Level }
import ../rules/progress { Bookmark, Record, Stars }

live record = storage.slot("record", Record {})
live bookmark = storage.slot("bookmark", Bookmark {})

pub fn stars_at(level: Level) -> Stars { @record.value.stars_at(level.key()) }

pub fn award(level: Level, stars: Stars) { @record.change(it => it.add(level.key(), stars)) }

pub fn last_place() -> Bookmark { @bookmark.value }

pub fn keep_place(place: Bookmark) { @bookmark.set(place) }
