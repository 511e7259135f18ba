// The browser's storage. The stars, the bests and the kept tries are shared by all tabs, but each
// tab plays its own game, and the one that moved last is the one that's resumed.
import storage
import time { Date }
import ../rules/bests { Bests }
import ../rules/bookmark { Bookmark }
import ../rules/codes { Code, Kind }
import ../rules/first_version { with_lone_bookmark }
import ../rules/games { Games, Save }
import ../rules/levels { Level }
import ../rules/listing { first_unlisted, my_list }
import ../rules/record { Record, Stars, stars_for }
import ../rules/saving { Waiting, queue, with_waiting }
import ../rules/sitting { Sitting }
import ../rules/tries { Try }

// A slot whose save was refused stops following the other tabs. So each of these is read through
// one slot, which always has what's stored, and written through another.
live stored_record = storage.slot("record", Record {})
live record_writer = storage.slot("record", Record {})
live stored_games = storage.slot("games", Games {})
live games_writer = storage.slot("games", Games {})

// These aren't in the record, since a tab with an earlier version would write that without them.
live stored_bests = storage.slot("bests", Bests {})
live bests_writer = storage.slot("bests", Bests {})

// Only the page's earlier version writes this.
live old_bookmark = storage.slot("bookmark", Bookmark {})

live sound = storage.slot("sound", true)
live choices = storage.slot("choices", Kind {})

var won_here = Record {}
live record = @stored_record.value.joined(@won_here)

var bests_here = Bests {}
live bests = @stored_bests.value.joined(@bests_here)

// This has the latest save of each bubble, for as long as they're held or the browser refuses them.
var waiting: List<Waiting> = []
live shared_games = with_lone_bookmark(@stored_games.value, @old_bookmark.value)
pub live games = with_waiting(@shared_games, @waiting)

pub live is_sound_on = @sound.value
pub live chosen_kind = @choices.value

pub fn stars_at(level: Level) -> Stars { @record.stars_at(level.key()) }

pub fn best_at(level: Level) -> Int? { @bests.moves.get(level.key()) }

pub fn award(level: Level, won: Try) {
  @won_here.add(level.key(), stars_for(won.game, won.help))
  @bests_here.add(level.key(), won)
  catch_up()
}

pub fn is_under_way(level: Level) -> Bool { @games.is_under_way(level.key()) }

pub fn listed(today: Date) -> List<Level> { my_list(@games, @record, today) }

pub fn unlisted_from(drawn: Code) -> Code? {
  read_again()
  first_unlisted(drawn, @games, @record)
}

pub fn played_last() -> Bookmark {
  read_again()
  @games.last
}

pub fn keep_opening(level: Level) {
  read_again()
  keep(@games.opening(level.key()))
}

// Makes this the game that was played last, or returns false if another tab has overtaken it.
pub fn go_back_to(level: Level, sitting: Sitting) -> Bool {
  read_again()
  if @games.has_overtaken(sitting, level.key()) { return false }
  keep(Save.of(sitting, level.key()))
  true
}

pub fn keep_game(level: Level, sitting: Sitting) {
  read_again()
  keep(Save.of(sitting, level.key()))
}

pub fn keep_fresh_start(level: Level, left: Sitting, fresh: Sitting) {
  read_again()
  keep(@games.replacing_own_try(left, fresh, level.key()))
}

fn keep(take save: Save) {
  queue(edit @waiting, @shared_games, save)
  catch_up()
}

pub fn keep_sound(is_on: Bool) {
  @sound.set(is_on)
  catch_up()
}

pub fn keep_choices(kind: Kind) {
  @choices.set(kind)
  catch_up()
}

// A tab hears of the others' saves only between events. So after long work its copy of the storage
// is old, however often it's read, and saves have to wait behind the news. That can take the
// browser more than one turn to hand over.
pub action hold_saves() {
  restart if running

  for _ in 0..4 { await sleep(0ms) }
  write()
}

// Every save ends with this.
fn catch_up() {
  if not hold_saves.running { write() }
}

// Writes whatever the browser doesn't have yet.
fn write() {
  read_again()
  if @record != @stored_record.value or @record_writer.has_failed { @record_writer.set(@record) }
  if @bests != @stored_bests.value or @bests_writer.has_failed { @bests_writer.set(@bests) }
  if @sound.has_failed { @sound.set(@is_sound_on) }
  if @choices.has_failed { @choices.set(@chosen_kind) }
  if @waiting.is_empty() { return }
  @games_writer.set(@games)
  if @games_writer.has_failed { return }
  @waiting.clear()

  // That slot would hear of this a moment later, and until then this tab would seem overtaken.
  @stored_games.read_again()
}

// A tab that was frozen has missed what the others saved meanwhile.
fn read_again() {
  @stored_record.read_again()
  @stored_bests.read_again()
  @stored_games.read_again()
  @old_bookmark.read_again()
}
