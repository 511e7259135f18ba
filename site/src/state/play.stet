// The game that's being played.
import ../picture/draining
import ../picture/scene { Happening }
import ../rules/board { Spot }
import ../rules/codes { Code, Kind, last_serial }
import ../rules/game { Fall }
import ../rules/hint { Hint }
import ../rules/levels { Level }
import ../rules/links { Destination }
import ../rules/puzzle { Puzzle }
import ../rules/record { stars_for }
import ../rules/sitting { Sitting }
import ./address
import ./aiming
import ./other_tabs
import ./saved
import ./solution
import ./sound
import ./turning

pub var level = Level.numbered(1)
pub var sitting = stand_in()
live current = @sitting.current
pub live game = @current.game
pub live help = @current.help

// This holds the place of a game until the page has opened one.
fn stand_in() -> Sitting { Sitting(Level.numbered(1).puzzle()) }

pub var clue: Hint? = none

// Where the link that opened the page led, until the player goes on.
pub var arrival: Destination? = none

// A hint is never shown for free, and the patch that it rings begins a way to win.
tested claim if @clue is not none { @help != :unaided }
tested claim if @clue is some(clue) and clue.undos == 0 { @game.is_won_by(clue.route) }

// The hint that's shown is the one that the next will keep to.
tested claim if @clue is some(clue) and @help == :hinted {
  @current.promised == clue.promise(@game)
}

// The game changes at once, and the picture catches up by animating what happened.
pub var latest = Happening.blown
pub var latest_at = Clock.monotonic()
pub live is_draining = wait_for_drain.running

pub live columns = @game.puzzle.board.width()
pub live rows = @game.puzzle.board.height()
pub live outcome = @game.outcome()
pub live stars = stars_for(@game, @help)
pub live hinted = if @clue is some(clue) and clue.undos == 0 { clue.route.first() } else { none }
pub live can_move = @outcome == :playing and not solution.is_showing
pub live can_undo = @can_move and @sitting.can_undo()
pub live can_restart = not @current.is_fresh()
pub live offers_challenge = @sitting.one_move_fewer() is not none

// Until then the game is a stand-in, which mustn't be seen or played.
pub var has_started = false

task start {
  linked = address.take_link()
  if linked is some(:bubble(level)) { await open_link(level) } else { resume() }
  @arrival = linked
  @has_started = true
}

// Loading the page was long work already, so unlike `open`, this can't save first.
fn open_link(level: Level) {
  puzzle = make_puzzle(level)
  await until not saved.hold_saves.running
  saved.keep_opening(level)
  enter(level, puzzle)
}

// Unlike opening a bubble, this doesn't count as playing it.
pub fn resume() {
  bookmark = saved.played_last()
  @level = Level.from_key(bookmark.level) else return
  @sitting = Sitting.resumed(bookmark, make_puzzle(@level))
  show_new_board()
  turning.face_what_is_left()
}

// A solution plays by itself, so saving its moves could wipe out a try that's made in another tab.
fn save() {
  if @help == :shown { return }
  saved.keep_over_any_try(@level, @sitting)
  other_tabs.forget()
}

pub fn open(level: Level) {
  saved.keep_opening(level)
  enter(level, make_puzzle(level))
}

fn make_puzzle(level: Level) -> Puzzle {
  puzzle = level.puzzle()
  saved.hold_saves()
  puzzle
}

fn enter(level: Level, take puzzle: Puzzle) {
  @level = level
  @sitting = saved.games.opened(level.key(), puzzle)
  begin()
}

// Choosing the bubble that's being played goes back to it, unless another tab has played on.
pub fn go_to(level: Level) {
  if level != @level or not @can_move or other_tabs.have_overtaken() { return open(level) }

  // The try stays as it is, but becomes the game that was played last.
  saved.keep_over_own_try(level, @sitting, @sitting)
}

// A code is repeated only when all of its kind are in the player's list.
pub fn blow(kind: Kind) {
  drawn = Code { kind, serial: 1 + Random.below(last_serial) }
  open(:free(saved.unlisted_from(drawn) else drawn))
}

pub fn restart() {
  if not @can_restart { return }
  var restarted = @sitting
  restarted.restart()
  start_afresh(restarted)
}

// Unlike a restart, this leaves a challenge for the usual moves.
pub fn play_again() { start_afresh(Sitting(@game.puzzle)) }

pub fn take_challenge() { start_afresh(@sitting.one_move_fewer() else return) }

fn start_afresh(take fresh: Sitting) {
  saved.keep_over_own_try(@level, @sitting, fresh)
  @sitting = fresh
  begin()
}

fn begin() {
  show_new_board()
  aiming.wait_out_double_click()
}

fn show_new_board() {
  other_tabs.forget()
  solution.stop()
  turning.face_front()
  show(:blown)
}

pub fn undo() {
  if not @can_undo { return }
  given = copy @clue
  undoes_restart = @sitting.set_aside is not none
  @sitting.undo()
  show(:undone)
  save()
  if undoes_restart { turning.face_what_is_left() }
  if given is some(followed) and followed.undos > 0 {
    show_hint(Hint { ..followed, undos: followed.undos - 1 })
  }
}

pub fn ask_for_hint() {
  if not @can_move { return }

  // The search is long work, so the hint is saved before it, and its route a moment after.
  @sitting.count_hint()
  save()
  found = @sitting.take_hint()
  saved.hold_saves()
  save()
  show_hint(found)
}

pub fn show_hint(take clue: Hint) {
  @clue = clue
  aiming.aim_at(none)
  if @hinted is some(spot) { turning.bring_into_view(spot) }
}

pub fn restart_for_solution() {
  restart()
  @sitting.begin_solution()
}

fn show(happening: Happening) {
  aiming.aim_at(none)
  @clue = none
  @arrival = none
  @latest = happening
  @latest_at = Clock.monotonic()
  if happening is :tapped(move) { wait_for_drain(move) } else { wait_for_drain.stop() }
}

action wait_for_drain(move: Fall) {
  restart if running

  await sleep(Duration.from_ms((draining.duration(move) * 1000.0).to_int_clamped(0, 10_000)))
  turning.face_what_is_left()

  // The result's buttons appear where the player has been clicking, so they wait a little longer.
  if @outcome != :playing { await sleep(400ms) }
}

pub fn tap(spot: Spot) {
  move = @sitting.tap(spot) else return
  show(:tapped(move))
  save()
  sound.play_move(move, @outcome)
  if @stars > 0 { saved.award(@level, @current) }
}
