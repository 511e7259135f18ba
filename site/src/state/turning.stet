// Which way the bubble faces. Everything here is measured in columns.

pub var facing = 5.0

// The bubble glides through this much more of a turn.
var glide = 0.0

const glide_seconds = 0.16

pub fn face_front(columns: Int) {
  @facing = F64(columns) / 2.0
  @glide = 0.0
}

pub fn turn_by(columns: F64) {
  @facing += columns
  @glide = 0.0
}

pub fn glide_by(columns: F64) { @glide = columns }

pub fn advance(seconds: F64) {
  if @glide.abs() < 0.001 { return }
  step = @glide * (1.0 - (-seconds / glide_seconds).exp())
  @facing += step
  @glide -= step
}
