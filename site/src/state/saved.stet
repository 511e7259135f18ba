// The browser's storage. The stars are shared by all tabs, but each tab plays its own game, and the
// one that moved last is the one that's resumed.
import storage
import ../rules/levels { Level }
import ../rules/progress { Bookmark, Record, Stars }

// A slot whose save was refused stops following the other tabs. So the stars are read through one
// slot, which always has what's stored, and written through another.
live stored_record = storage.slot("record", Record {})
live record_writer = storage.slot("record", Record {})
live bookmark = storage.slot("bookmark", Bookmark {})
live sound = storage.slot("sound", true)

var won_here = Record {}
live record = @stored_record.value.joined(@won_here)

pub live is_sound_on = @sound.value

pub fn stars_at(level: Level) -> Stars { @record.stars_at(level.key()) }

pub fn award(level: Level, stars: Stars) {
  @won_here.add(level.key(), stars)
  catch_up()
}

pub fn last_place() -> Bookmark { @bookmark.value }

pub fn keep_place(place: Bookmark) {
  @bookmark.set(place)
  catch_up()
}

pub fn keep_sound(is_on: Bool) {
  @sound.set(is_on)
  catch_up()
}

// Every save ends with this, which writes whatever the browser doesn't have yet.
fn catch_up() {
  @stored_record.read_again()
  if @record != @stored_record.value or @record_writer.has_failed { @record_writer.set(@record) }
}
