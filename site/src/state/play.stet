// The game that's being played, and what the player is pointing at.
import ../picture/draining
import ../picture/globe { Globe }
import ../picture/scene { Happening }
import ../picture/tiles
import ../rules/board { Spot }
import ../rules/game { Fall, Game }
import ../rules/levels { Level }
import ./turning

pub var level = Level.numbered(1)
pub var game = Game(@level.puzzle())
var aim: Spot? = none

// The game changes at once, and the picture catches up by animating what happened.
pub var latest = Happening.blown
pub var latest_at = Clock.monotonic()
pub live is_draining = wait_for_drain.running

pub live columns = @game.puzzle.board.width()
pub live rows = @game.puzzle.board.height()
pub live outcome = @game.outcome()
pub live preview = if @aim is some(spot) { @game.preview(spot) } else { none }

pub live shown_globe = Globe { columns: @columns, rows: @rows, facing: turning.facing }

pub live still_tiles = if @preview is some(fall) {
  tiles.previewing(fall)
} else {
  tiles.at_rest(@game.board)
}

pub fn open(level: Level) {
  @level = level
  @game = Game(level.puzzle())
  turning.face_front(@columns)
  show(:blown)
}

pub fn restart() {
  @game = Game(@game.puzzle)
  show(:blown)
}

pub fn undo() {
  if not @game.can_undo() { return }
  @game.undo()
  show(:undone)
}

fn show(happening: Happening) {
  @aim = none
  @latest = happening
  @latest_at = Clock.monotonic()
  if happening is :tapped(move) { wait_for_drain(move) } else { wait_for_drain.stop() }
}

action wait_for_drain(move: Fall) {
  restart if running

  await sleep(Duration.from_ms((draining.duration(move) * 1000.0).to_int_clamped(0, 10_000)))

  // The result's buttons appear where the player has been clicking, so they wait a little longer.
  if @outcome != :playing { await sleep(400ms) }
}

pub fn aim_at(spot: Spot?) { @aim = spot }

pub fn look_at(spot: Spot) {
  @aim = spot
  bring_into_view(spot)
}

// Turns the bubble, but only if the spot is more than a sixth of the way round from the front.
pub fn bring_into_view(spot: Spot) {
  turn = @shown_globe.turn_toward(spot.column)
  if turn.abs() > F64(@columns) / 6.0 { turning.glide_by(turn) }
}

// A patch is only cleared once its fall has been previewed. A mouse has done that by hovering, and
// a finger takes two taps. Nothing is cleared while cells are falling, or a double click would cost
// two moves.
pub fn choose(spot: Spot) {
  if @is_draining { return }
  if @preview is some(fall) and fall.patch.has(spot) { tap(spot) } else { @aim = spot }
}

fn tap(spot: Spot) { show(:tapped(@game.tap(spot) else return)) }
