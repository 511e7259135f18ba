// The game that's being played, and what the player is pointing at.
import ../picture/globe { Globe }
import ../picture/tiles
import ../rules/board { Spot }
import ../rules/game { Game }
import ../rules/levels { Level }
import ./turning

pub var level = Level.numbered(1)
pub var game = Game(@level.puzzle())
var aim: Spot? = none

pub live columns = @game.puzzle.board.width()
pub live rows = @game.puzzle.board.height()
pub live outcome = @game.outcome()
pub live preview = if @aim is some(spot) { @game.preview(spot) } else { none }

pub live shown_globe = Globe { columns: @columns, rows: @rows, facing: turning.facing }

pub live still_tiles = if @preview is some(fall) {
  tiles.previewing(fall)
} else {
  tiles.at_rest(@game.board)
}

pub fn open(level: Level) {
  @level = level
  @game = Game(level.puzzle())
  @aim = none
  turning.face_front(@columns)
}

pub fn restart() {
  @game = Game(@game.puzzle)
  @aim = none
}

pub fn undo() {
  @game.undo()
  @aim = none
}

pub fn aim_at(spot: Spot?) { @aim = spot }

pub fn look_at(spot: Spot) {
  @aim = spot
  bring_into_view(spot)
}

// Turns the bubble, but only if the spot is more than a sixth of the way round from the front.
pub fn bring_into_view(spot: Spot) {
  turn = @shown_globe.turn_toward(spot.column)
  if turn.abs() > F64(@columns) / 6.0 { turning.glide_by(turn) }
}

// A patch is only cleared once its fall has been previewed. A mouse has done that by hovering, and
// a finger takes two taps.
pub fn choose(spot: Spot) {
  if @preview is some(fall) and fall.patch.has(spot) { tap(spot) } else { @aim = spot }
}

fn tap(spot: Spot) {
  _ = @game.tap(spot)
  @aim = none
}
