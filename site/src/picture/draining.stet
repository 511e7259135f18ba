// The timeline of a move. The patch fizzes away, and then the cells above it fall a row at a time,
// so that each step through the cycle can be seen.
import ../rules/board { Spot }
import ../rules/fall { advance, rows_fallen }
import ../rules/game { Fall }
import ./tiles { Tile }
import ./tints

pub const fizz_seconds = 0.24
pub const row_seconds = 0.24

pub fn longest_drop(move: Fall) -> Int {
  survivors = move.before.spots().filter(spot => not move.patch.has(spot))
  survivors.map(spot => rows_fallen(move.patch, spot)).max() else 0
}

pub fn duration(move: Fall) -> F64 { fizz_seconds + row_seconds * F64(longest_drop(move)) }

// Returns the tiles as they are this long after the tap.
pub fn tiles_at(move: Fall, seconds: F64) -> List<Tile> {
  move.before.spots().filter_map(spot => {
    if move.patch.has(spot) { fizzing(move, spot, seconds) } else { falling(move, spot, seconds) }
  })
}

fn fizzing(move: Fall, spot: Spot, seconds: F64) -> Tile? {
  if seconds >= fizz_seconds { return none }
  tile = tiles.tile_at(move.before, spot, _ => false)
  gone = seconds / fizz_seconds
  Tile { ..tile, scale: 1.0 - gone * gone, color: tile.color.mixed(tints.white, 0.3 + 0.6 * gone) }
}

// A patch tears where one part of it falls further than another.
fn falling(move: Fall, spot: Spot, seconds: F64) -> Tile {
  rows = rows_fallen(move.patch, spot)
  tile = tiles.tile_at(move.before, spot, other => rows_fallen(move.patch, other) == rows)
  progress = ((seconds - fizz_seconds) / row_seconds).clamp(0.0, F64(rows))
  rows_done = progress.floor().to_int_clamped(0, rows)
  part = eased(progress - F64(rows_done))

  hue = move.before.columns[spot.column][spot.row]
  leaving = tints.of(advance(hue, rows_done, move.before.cycle))
  entering = tints.of(advance(hue, rows_done + 1, move.before.cycle))
  Tile {
    ..tile,
    up: tile.up - F64(rows_done) - part,
    tint: if part < 0.5 { leaving } else { entering },
    color: leaving.color().mixed(entering.color(), part),
  }
}

// Goes from 0 to 1, gently at both ends.
pub fn eased(part: F64) -> F64 {
  within = part.clamp(0.0, 1.0)
  within * within * (3.0 - 2.0 * within)
}
