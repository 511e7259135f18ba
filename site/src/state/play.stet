// The game that's on the screen, and what the player can do to it: a move, an undo, a hint or a
// fresh start.
import ../picture/draining
import ../picture/scene { Happening }
import ../rules/board { Spot }
import ../rules/game { Fall }
import ../rules/hint { Hint }
import ../rules/levels { Level }
import ../rules/record { stars_for }
import ../rules/sitting { Sitting }
import ./address
import ./aiming
import ./long_work
import ./other_tabs
import ./saved
import ./solution
import ./sound
import ./turning

pub var level = Level.numbered(1)
pub var sitting = stand_in()
live current = @sitting.current
pub live game = @current.game
pub live help = @current.help

// This holds the place of a game until the page has opened one.
fn stand_in() -> Sitting { Sitting(Level.numbered(1).puzzle()) }

pub var clue: Hint? = none

// A hint is never shown for free, and the patch that it rings begins a way to win.
tested claim if @clue is not none { @help != :unaided }
tested claim if @clue is some(clue) and clue.undos == 0 { @game.is_won_by(clue.route) }

// The hint that's shown is the one that the next will keep to.
tested claim if @clue is some(clue) and @help == :hinted {
  @current.promised == clue.promise(@game)
}

// The game changes at once, and the picture catches up by animating what happened.
pub var latest = Happening.blown
pub var latest_at = Clock.monotonic()
pub live is_draining = wait_for_drain.running

pub live columns = @game.puzzle.board.width()
pub live rows = @game.puzzle.board.height()
pub live outcome = @game.outcome()
pub live stars = stars_for(@game, @help)
pub live hinted = if @clue is some(clue) and clue.undos == 0 { clue.route.first() } else { none }
pub live can_move = @outcome == :playing and not solution.is_showing
pub live can_undo = @can_move and @sitting.can_undo()
pub live can_restart = not @current.is_fresh()
pub live offers_challenge = @sitting.one_move_fewer() is not none

// Replaces the game that's on the screen, and saves nothing.
pub fn put_on_screen(level: Level, take sitting: Sitting) {
  @level = level
  @sitting = sitting
  other_tabs.forget()
  solution.stop()
  turning.face_front()
  animate(:blown)
}

pub fn tap(spot: Spot) {
  move = @sitting.tap(spot) else return
  animate(:tapped(move))
  save()
  sound.play_move(move, @outcome)
  if @stars > 0 { saved.award(@level, @current) }
}

pub fn undo() {
  if not @can_undo { return }
  given = copy @clue
  undoes_restart = @sitting.set_aside is not none
  @sitting.undo()
  animate(:undone)
  save()
  if undoes_restart { turning.face_what_is_left() }
  if given is some(followed) and followed.undos > 0 {
    show_hint(Hint { ..followed, undos: followed.undos - 1 })
  }
}

// A solution plays by itself, so saving its moves could wipe out a try that's made in another tab.
fn save() {
  if @help == :shown { return }
  saved.keep_over_any_try(@level, @sitting)
  other_tabs.forget()
}

pub fn ask_for_hint() {
  if not @can_move { return }
  var helped = @sitting
  helped.count_hint()
  found = long_work.save_then_search_for_hint(@level, edit helped)
  @sitting = helped
  other_tabs.forget()
  show_hint(found)
}

pub fn show_hint(take clue: Hint) {
  @clue = clue
  aiming.aim_at(none)
  if @hinted is some(spot) { turning.bring_into_view(spot) }
}

pub fn restart() {
  if not @can_restart { return }
  var restarted = @sitting
  restarted.restart()
  start_afresh(restarted)
}

pub fn restart_for_solution() {
  restart()
  @sitting.begin_solution()
}

// Unlike a restart, this leaves a challenge for the usual moves.
pub fn play_again() { start_afresh(Sitting(@game.puzzle)) }

pub fn take_challenge() { start_afresh(@sitting.one_move_fewer() else return) }

fn start_afresh(take fresh: Sitting) {
  saved.keep_over_own_try(@level, @sitting, fresh)
  put_on_screen(@level, fresh)
  aiming.wait_out_double_click()
}

// Whatever happens also puts away the preview, the hint and any word about a link.
fn animate(happening: Happening) {
  aiming.aim_at(none)
  @clue = none
  address.note_arrival(none)
  @latest = happening
  @latest_at = Clock.monotonic()
  if happening is :tapped(move) { wait_for_drain(move) } else { wait_for_drain.stop() }
}

action wait_for_drain(move: Fall) {
  restart if running

  await sleep(Duration.from_ms((draining.duration(move) * 1000.0).to_int_clamped(0, 10_000)))
  turning.face_what_is_left()

  // The result's buttons appear where the player has been clicking, so they wait a little longer.
  if @outcome != :playing { await sleep(400ms) }
}
