// The ways to open a bubble: by loading the page, a link, Back or Forward, the shelf and Blow.
import ../rules/codes { Code, Kind, last_serial }
import ../rules/levels { Level }
import ../rules/puzzle { Puzzle }
import ../rules/sitting { Sitting }
import ./address
import ./aiming
import ./long_work
import ./other_tabs
import ./play
import ./saved
import ./turning

// Until then the game is a stand-in, which mustn't be seen or played.
pub var has_opened_first = false

task open_first_bubble {
  linked = address.take_link()
  if linked is some(:bubble(level)) {
    show_kept_try(level, await long_work.blow_then_wait_to_save_opening(level))
  } else {
    resume_last_played()
  }

  address.note_arrival(linked)
  @has_opened_first = true
}

// Unlike opening a bubble, this doesn't count as playing it.
pub fn resume_last_played() {
  bookmark = saved.played_last()
  level = Level.from_key(bookmark.level) else return
  play.put_on_screen(level, Sitting.resumed(bookmark, long_work.blow_and_hold_saves(level)))
  turning.face_what_is_left()
}

pub fn open(level: Level) {
  show_kept_try(level, long_work.save_opening_then_blow(level))
}

// A bubble that has no kept try is shown fresh.
fn show_kept_try(level: Level, take puzzle: Puzzle) {
  play.put_on_screen(level, saved.games.opened(level.key(), puzzle))
  aiming.wait_out_double_click()
}

// Choosing the bubble that's being played goes back to it, unless another tab has played on.
pub fn go_to(level: Level) {
  if level != play.level or not play.can_move or other_tabs.have_overtaken() { return open(level) }

  // The try stays as it is, but becomes the game that was played last.
  saved.keep_over_own_try(level, play.sitting, play.sitting)
}

// A code is repeated only when all of its kind are in the player's list.
pub fn open_new_code(kind: Kind) {
  drawn = Code { kind, serial: 1 + Random.below(last_serial) }
  open(:free(saved.unlisted_from(drawn) else drawn))
}
