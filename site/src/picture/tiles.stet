// Turns a board into the tiles that are drawn for it.
import ../rules/board { Board, Spot, cell_at }
import ../rules/fall { drain, gaps_below, rows_fallen }
import ../rules/game { Fall }
import ./tints { Color, Tint }

// Which of a tile's neighbors at one corner it has melted into.
pub data Corner { beside: Bool = false, above_or_below: Bool = false, diagonal: Bool = false }

// The ways to the corners, going counterclockwise from the top right.
pub const corner_directions = [(1, 1), (-1, 1), (-1, -1), (1, -1)]

// What a preview says will happen to a tile.
pub type Fate = stays | is_cleared | falls(rows: Int, into: Tint)

pub data Tile {
  spot: Spot,
  // The height of the tile's middle, in rows.
  up: F64,
  tint: Tint,
  color: Color,
  corners: List<Corner>,
  scale: F64 = 1.0,
  fate: Fate = :stays,
}

pub fn at_rest(board: Board) -> List<Tile> {
  claim result.map(tile => tile.spot) == board.spots()
  claim every tile in result { has_its_color(board, tile) and tile.fate == :stays }

  board.spots().map(spot => tile_at(board, spot, _ => true))
}

spec fn has_its_color(board: Board, tile: Tile) -> Bool {
  cell_at(board, tile.spot) == some(Int(tile.tint))
}

pub fn previewing(move: Fall) -> List<Tile> {
  claim result.map(tile => tile.spot) == move.before.spots()
  claim every tile in result { has_its_color(move.before, tile) }
  claim if move.after == drain(move.before, move.patch) {
    every tile in result { is_foretold(move, tile) }
  }

  at_rest(move.before).map(tile => Tile { ..tile, fate: fate_of(move, tile.spot) })
}

// A bead gives the rows that its cell will fall, and the color that's as many steps on.
spec fn is_foretold(move: Fall, tile: Tile) -> Bool {
  fell = gaps_below(move.patch, tile.spot.column, tile.spot.row)
  is_in_patch = move.patch.has(tile.spot)
  match tile.fate {
    :is_cleared => is_in_patch
    :stays => not is_in_patch and fell == 0
    :falls(rows, tint) => not is_in_patch
      and 0 < rows == fell
      and Int(tint) == (Int(tile.tint) + fell) % move.before.cycle
  }
}

// The new color is read from the board that the move leaves, so the two can't disagree.
fn fate_of(move: Fall, spot: Spot) -> Fate {
  if move.patch.has(spot) { return :is_cleared }
  rows = rows_fallen(move.patch, spot)
  if rows == 0 { return :stays }
  :falls(rows, tints.of(move.after.columns[spot.column][spot.row - rows]))
}

// A tile melts into the neighbors that have its color and that `may_join` allows.
pub fn tile_at(board: Board, spot: Spot, may_join: fn(Spot) -> Bool) -> Tile {
  hue = board.columns[spot.column][spot.row]
  corners = corner_directions.map(((right, up)) => {
    column = (spot.column + right).floor_mod(board.width())
    others = [
      Spot { ..spot, column },
      Spot { ..spot, row: spot.row + up },
      Spot { column, row: spot.row + up },
    ]
    joins = others.map(other => board.hue_at(other) == hue and may_join(other))
    Corner { beside: joins[0], above_or_below: joins[1], diagonal: joins[2] }
  })

  tint = tints.of(hue)
  Tile { spot, up: F64(spot.row) + 0.5, tint, color: tint.color(), corners }
}

pub fn Tile.across(self) -> F64 { F64(@spot.column) + 0.5 }

// How far a tile reaches from its middle where it has no neighbor to melt into.
const edge = 0.445
const rounding = 0.24

// Returns the points around the tile, in columns and rows from its middle. A side has a point in
// its middle too, so that it can bend with the bubble.
pub fn Tile.outline(self) -> List<(F64, F64)> {
  var points = List<(F64, F64)>()
  for i, (right, up) in corner_directions {
    var quarter = quarter_outline(@corners[i])
    if right != up { quarter.reverse() }
    for (x, y) in quarter { points.push((x * F64(right) * @scale, y * F64(up) * @scale)) }
  }

  points
}

// Goes from the middle of the right side to the middle of the top.
fn quarter_outline(corner: Corner) -> List<(F64, F64)> {
  right = if corner.beside { 0.5 } else { edge }
  top = if corner.above_or_below { 0.5 } else { edge }
  var points: List<(F64, F64)> = [(right, 0.0)]
  if not corner.beside and not corner.above_or_below {
    for step in 0..=5 {
      angle = (F64(step) * 18.0).to_radians()
      points.push((edge - rounding * (1.0 - angle.cos()), edge - rounding * (1.0 - angle.sin())))
    }
  } else if corner.beside and corner.above_or_below and not corner.diagonal {
    points.extend([(right, edge), (edge, top)])
  } else {
    points.extend([(right, top / 2.0), (right, top), (right / 2.0, top)])
  }

  points + [(0.0, top)]
}
