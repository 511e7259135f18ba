// Where the grid is on the picture of the bubble. The bubble has a radius of 1, its center is at
// the origin, and y grows downward, as on a canvas.
import math { tau }
import ../rules/board { Spot }

// The picture reaches this far from the center on each side.
pub const reach = 1.12

// The grid's lowest and highest latitudes, and how far the bubble leans forward, in radians.
const bottom = -0.84
const top = 1.04
const lean = 0.13

// The bubble acts as a lens, which draws columns toward the front so that more of them show.
const lens = 0.33

// `facing` is the place on the grid, measured in columns, that's nearest to the viewer.
pub data Globe { columns: Int, rows: Int, facing: F64 }

// `depth` runs from -1 at the very back to 1 at the very front.
pub data Point { x: F64, y: F64, depth: F64 }

// `across` and `up` are in columns and rows, so the middle of the first cell is at 0.5, 0.5.
pub fn Globe.project(self, across: F64, up: F64) -> Point {
  (side, front) = through_lens((across - @facing) * tau / F64(@columns), lens)
  latitude = @latitude(up)
  (height, ring) = (latitude.sin(), latitude.cos())
  Point {
    x: side * ring,
    y: front * ring * lean.sin() - height * lean.cos(),
    depth: front * ring * lean.cos() + height * lean.sin(),
  }
}

// Returns the spot of the grid that's drawn at this point, whether or not it has a cell.
pub fn Globe.spot_under(self, x: F64, y: F64) -> Spot? {
  if x.hypot(y) >= 1.0 { return none }
  depth = max(0.0, 1.0 - x * x - y * y).sqrt()
  latitude = (depth * lean.sin() - y * lean.cos()).asin()
  if not bottom <= latitude < top { return none }

  (side, front) = through_lens(x.atan2(depth * lean.cos() + y * lean.sin()), -lens)
  across = @facing + side.atan2(front) * F64(@columns) / tau
  up = (latitude - bottom) / @row_angle()
  Spot { column: (try across.floor().to_int()).floor_mod(@columns), row: try up.floor().to_int() }
}

// Returns the sine and cosine of the angle at which a longitude is seen. The opposite strength
// undoes it.
fn through_lens(longitude: F64, strength: F64) -> (F64, F64) {
  scale = 1.0 + strength * longitude.cos()
  (
    (1.0 - strength * strength).sqrt() * longitude.sin() / scale,
    (longitude.cos() + strength) / scale,
  )
}

fn Globe.latitude(self, up: F64) -> F64 { bottom + up * @row_angle() }

fn Globe.row_angle(self) -> F64 { (top - bottom) / F64(@rows) }

// Returns how wide a column looks at this height, when it's at the front of the bubble.
pub fn Globe.column_width(self, up: F64) -> F64 { @project(@facing + 0.5, up).x * 2.0 }

pub fn Globe.cell_size(self, up: F64) -> F64 { min(@column_width(up), @row_angle()) }

// Returns how many columns to turn, by the shorter way round, to face the middle of this one.
pub fn Globe.turn_toward(self, column: Int) -> F64 {
  half = F64(@columns) / 2.0
  (F64(column) + 0.5 - @facing + half).floor_mod(F64(@columns)) - half
}
