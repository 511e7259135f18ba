// Which cells go together when one of them is tapped.
import ./board { Board, Spot }

// Two spots touch if they share a side, which may be the one at the back of the bubble.
pub spec fn touches(width: Int, a: Spot, b: Spot) -> Bool {
  across = (a.column - b.column).abs()
  (across == 0 and (a.row - b.row).abs() == 1)
    or (a.row == b.row and (across == 1 or across == width - 1))
}

// These spots are the whole patch that `start` is in, and nothing else.
pub spec fn is_patch(board: Board, start: Spot, spots: [Spot]) -> Bool {
  spots.size > 0
    and spots[0] == start
    and is_one_color(board, start, spots)
    and is_connected(board, spots)
    and is_closed(board, spots, spots.size)
}

spec fn is_one_color(board: Board, start: Spot, spots: [Spot]) -> Bool {
  every i in 0..spots.size {
    board.has(spots[i]) and board.hue_at(spots[i]) == board.hue_at(start)
  }
}

// Each spot touches an earlier one, so a path leads from it back to the first.
spec fn is_connected(board: Board, spots: [Spot]) -> Bool {
  every i in 1..spots.size {
    any earlier in 0..i { touches(board.width(), spots[earlier], spots[i]) }
  }
}

// No cell of the same color touches one of the first `count` spots and is left out.
spec fn is_closed(board: Board, spots: [Spot], count: Int) -> Bool {
  every i in 0..min(count, spots.size) {
    every other: Spot {
      if touches(board.width(), spots[i], other) and board.hue_at(other) == board.hue_at(spots[i]) {
        spots.has(other)
      }
    }
  }
}

// Returns the patch that `start` is in, nearest cells first. It's empty if there's no cell there.
pub fn patch_at(board: Board, start: Spot) -> List<Spot> {
  claim if board.has(start) { is_patch(board, start, result) } else { result.is_empty() }

  hue = board.hue_at(start) else return []
  var spots: List<Spot> = [start], searched = 0
  while searched < spots.size {
    invariant is_one_color(board, start, spots) and is_connected(board, spots)
    invariant is_closed(board, spots, searched)

    for next in board.around(spots[searched]) {
      if board.hue_at(next) == hue and not spots.has(next) { spots.push(next) }
    }

    searched += 1
  }

  spots
}

// Lists each of the board's patches once.
pub fn all_patches(board: Board) -> List<List<Spot>> {
  var patches = List<List<Spot>>()
  var is_seen = board.columns.map(hues => List.filled(hues.size, false))
  for spot in board.spots() {
    if is_seen[spot.column][spot.row] { continue }
    patch = patch_at(board, spot)
    for member in patch { is_seen[member.column][member.row] = true }
    patches.push(patch)
  }

  patches
}
