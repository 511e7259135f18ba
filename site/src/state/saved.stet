// The browser's storage. The stars, the bests and the kept tries are shared by all tabs, but each
// tab plays its own game. A reload resumes the one that was played last, and opening a bubble
// counts as playing it.
import storage
import time { Date }
import ../rules/bests { Bests }
import ../rules/bookmark { Bookmark }
import ../rules/codes { Code, Kind }
import ../rules/games { Games, Save }
import ../rules/levels { Level }
import ../rules/listing { first_unlisted, my_list }
import ../rules/record { Record, Stars, stars_for }
import ../rules/saving { Waiting, queue, with_waiting }
import ../rules/sitting { Sitting }
import ../rules/tries { Try }
import ./lone_bookmark

// A slot whose save was refused stops following the other tabs. So each of these is read through
// one slot, which always has what's stored, and written through another.
live stored_record = storage.slot("record", Record {})
live record_writer = storage.slot("record", Record {})
live stored_games = storage.slot("games", Games {})
live games_writer = storage.slot("games", Games {})

// These aren't in the record, since a tab with a version before free play would drop them from it.
live stored_bests = storage.slot("bests", Bests {})
live bests_writer = storage.slot("bests", Bests {})

live sound = storage.slot("sound", true)
live choices = storage.slot("choices", Kind {})

var won_here = Record {}
live record = @stored_record.value.joined(@won_here)

var bests_here = Bests {}
live bests = @stored_bests.value.joined(@bests_here)

// This has the latest save of each bubble, for as long as they're held or the browser refuses them.
var waiting: List<Waiting> = []
live shared_games = lone_bookmark.taken_into(@stored_games.value)
pub live games = with_waiting(@shared_games, @waiting)

pub live is_sound_on = @sound.value
pub live chosen_kind = @choices.value

pub fn stars_at(level: Level) -> Stars { @record.stars_at(level.key()) }

pub fn best_at(level: Level) -> Int? { @bests.moves.get(level.key()) }

pub fn award(level: Level, won: Try) {
  @won_here.add(level.key(), stars_for(won.game, won.help))
  @bests_here.add(level.key(), won)
  write_unless_held()
}

pub fn is_under_way(level: Level) -> Bool { @games.is_under_way(level.key()) }

pub fn listed(today: Date) -> List<Level> { my_list(@games, @record, today) }

pub fn unlisted_from(drawn: Code) -> Code? {
  read_again()
  first_unlisted(drawn, @games, @record)
}

pub fn played_last() -> Bookmark {
  read_again()
  @games.last
}

pub fn keep_opening(level: Level) { keep(games => games.opening(level.key())) }

pub fn keep_over_any_try(level: Level, sitting: Sitting) {
  keep(_ => Save.of(sitting, level.key()))
}

// This leaves a try that another tab has kept, changed or ended since this one saved `own`.
pub fn keep_over_own_try(level: Level, own: Sitting, next: Sitting) {
  keep(games => games.replacing_own_try(own, next, level.key()))
}

// Works a save out from the games as they are now, and puts it in line to be written.
fn keep(save_for: fn(Games) -> Save) {
  read_again()
  save = save_for(@games)
  queue(edit @waiting, @shared_games, save)
  write_unless_held()
}

pub fn keep_sound(is_on: Bool) {
  @sound.set(is_on)
  write_unless_held()
}

pub fn keep_choices(kind: Kind) {
  @choices.set(kind)
  write_unless_held()
}

// Each sleep lets the events that are already waiting go first. Chromium was measured to need two
// of them to hand over all the news of other tabs' saves, and this allows twice as many.
const sleeps_for_news = 4

// Nothing is written until that news has come. long_work.stet says when this is needed, and why.
pub action hold_saves() {
  restart if running

  for _ in 0..sleeps_for_news { await sleep(0ms) }
  write_now()
}

// Every save ends with this.
fn write_unless_held() {
  if not hold_saves.running { write_now() }
}

// Writes whatever the browser doesn't have yet.
fn write_now() {
  read_again()
  if @record != @stored_record.value or @record_writer.has_failed { @record_writer.set(@record) }
  if @bests != @stored_bests.value or @bests_writer.has_failed { @bests_writer.set(@bests) }
  if @sound.has_failed { @sound.set(@is_sound_on) }
  if @choices.has_failed { @choices.set(@chosen_kind) }
  if @waiting.is_empty() { return }
  @games_writer.set(@games)
  if @games_writer.has_failed { return }
  @waiting.clear()

  // That slot would hear of this a moment later, and until then this tab would seem overtaken.
  @stored_games.read_again()
}

// A tab that was frozen has missed what the others saved meanwhile.
pub fn read_again() {
  @stored_record.read_again()
  @stored_bests.read_again()
  @stored_games.read_again()
  lone_bookmark.read_again()
}
