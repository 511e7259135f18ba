// The browser's storage. The stars and the kept tries are shared by all tabs, but each tab plays
// its own game, and the one that moved last is the one that's resumed.
import storage
import ../rules/games { Games, Save }
import ../rules/levels { Level }
import ../rules/progress { Bookmark, Record, Stars }
import ../rules/sitting { Sitting }

// A slot whose save was refused stops following the other tabs. So each of these is read through one
// slot, which always has what's stored, and written through another.
live stored_record = storage.slot("record", Record {})
live record_writer = storage.slot("record", Record {})
live stored_games = storage.slot("games", Games {})
live games_writer = storage.slot("games", Games {})

// Only the page's earlier version writes this.
live old_bookmark = storage.slot("bookmark", Bookmark {})

live sound = storage.slot("sound", true)

var won_here = Record {}
live record = @stored_record.value.joined(@won_here)

pub live games = @stored_games.value.inheriting(@old_bookmark.value)

pub live is_sound_on = @sound.value

pub fn stars_at(level: Level) -> Stars { @record.stars_at(level.key()) }

pub fn award(level: Level, stars: Stars) {
  @won_here.add(level.key(), stars)
  catch_up()
}

pub fn is_under_way(level: Level) -> Bool { @games.is_under_way(level.key()) }

pub fn opened(level: Level) -> Sitting {
  read_again()
  @games.opened(level.key(), level.puzzle())
}

pub fn keep_game(level: Level, sitting: Sitting) {
  read_again()
  var changed = copy @games
  changed.keep(Save.of(sitting, level.key()))
  @games_writer.set(changed)
  catch_up()
}

pub fn keep_sound(is_on: Bool) {
  @sound.set(is_on)
  catch_up()
}

// Every save ends with this, which writes whatever the browser doesn't have yet.
fn catch_up() {
  read_again()
  if @record != @stored_record.value or @record_writer.has_failed { @record_writer.set(@record) }
}

// A tab that was frozen has missed what the others saved meanwhile.
fn read_again() {
  @stored_record.read_again()
  @stored_games.read_again()
  @old_bookmark.read_again()
}
