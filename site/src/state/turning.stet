// Which way the bubble faces. Everything here is measured in columns.
import ../picture/globe { Globe }
import ../rules/board { Spot }
import ./play

pub var facing = 5.0
pub live shown_globe = Globe { columns: play.columns, rows: play.rows, facing: @facing }

// The bubble glides through this much more of a turn.
var glide = 0.0

const glide_seconds = 0.16

pub fn face_front() {
  @facing = F64(play.columns) / 2.0
  @glide = 0.0
}

pub fn turn_by(columns: F64) {
  @facing += columns
  @glide = 0.0
}

pub fn glide_by(columns: F64) { @glide = columns }

// Turns the bubble, but only if the spot is more than a sixth of the way round from the front.
pub fn bring_into_view(spot: Spot) {
  turn = @shown_globe.turn_toward(spot.column)
  if turn.abs() > F64(play.columns) / 6.0 { glide_by(turn) }
}

// Cells can't be tapped through the bubble, so it turns once its front has been emptied.
pub fn face_what_is_left() {
  nearest = play.game.board.spots().min_by(spot => @shown_globe.turn_toward(spot.column).abs())
  bring_into_view(play.hinted else nearest else return)
}

pub fn advance(seconds: F64) {
  if @glide.abs() < 0.001 { return }
  step = @glide * (1.0 - (-seconds / glide_seconds).exp())
  @facing += step
  @glide -= step
}
