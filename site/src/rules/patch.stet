// Which cells go together when one of them is tapped.
import ./board { Board, Spot, cell_at }

// Two spots touch if they share a side, which may be the one at the back of the bubble.
pub spec fn touches(width: Int, a: Spot, b: Spot) -> Bool {
  across = (a.column - b.column).abs()
  (across == 0 and (a.row - b.row).abs() == 1)
    or (a.row == b.row and (across == 1 or across == width - 1))
}

// These spots are the whole patch that `start` is in, each once, and nothing else.
pub spec fn is_patch(board: Board, start: Spot, spots: [Spot]) -> Bool {
  spots.size > 0
    and spots[0] == start
    and spots.all_distinct(spot => spot)
    and is_one_color(board, start, spots)
    and is_connected(board, spots)
    and is_closed(board, spots, spots.size)
}

spec fn is_one_color(board: Board, start: Spot, spots: [Spot]) -> Bool {
  every i in 0..spots.size {
    cell_at(board, spots[i]) is not none and cell_at(board, spots[i]) == cell_at(board, start)
  }
}

// Each spot touches an earlier one, so a path leads from it back to the first.
spec fn is_connected(board: Board, spots: [Spot]) -> Bool {
  every i in 1..spots.size {
    any earlier in 0..i { touches(board.columns.size, spots[earlier], spots[i]) }
  }
}

// No cell of the same color touches one of the first `count` spots and is left out.
spec fn is_closed(board: Board, spots: [Spot], count: Int) -> Bool {
  every i in 0..min(count, spots.size) {
    every other: Spot {
      if touches(board.columns.size, spots[i], other)
          and cell_at(board, other) == cell_at(board, spots[i]) {
        spots.has(other)
      }
    }
  }
}

// Lists the cells of the first `count` columns.
spec fn cells_in(board: Board, count: Int) -> [Spot] {
  require 0 <= count <= board.columns.size
  claim every spot: Spot {
    if spot.column < count and cell_at(board, spot) is not none { result.has(spot) }
  }

  if count == 0 { return [] }
  column = count - 1
  last = range_list(0, board.columns[column].size).map(row => Spot { column, row })
  prove every spot: Spot {
    if spot.column == column and cell_at(board, spot) is not none { last[spot.row] == spot }
  }

  cells_in(board, column) + last
}

// Returns the patch that `start` is in, nearest cells first. It's empty if there's no cell there.
pub fn patch_at(board: Board, start: Spot) -> List<Spot> {
  claim if cell_at(board, start) is none {
    result.is_empty()
  } else {
    is_patch(board, start, result)
  }

  claim terminates
  claim never panics

  hue = board.hue_at(start) else return []
  var spots: List<Spot> = [start], searched = 0
  while searched < spots.size {
    // All of `is_patch` holds already, except that the spots not yet searched may have more
    // neighbors.
    invariant is_one_color(board, start, spots) and is_connected(board, spots)
    invariant is_closed(board, spots, searched)
    invariant spots.all_distinct(spot => spot)
    decreases cells_in(board, board.columns.size).size - searched

    // No cell is listed twice, so the list can't outgrow the board.
    proof pigeonhole(spots, spot => spot, cells_in(board, board.columns.size))

    // The four spots around this one include every cell that it touches.
    prove every other: Spot {
      if touches(board.columns.size, spots[searched], other) and cell_at(board, other) is not none {
        board.around(spots[searched]).has(other)
      }
    }

    spec before = spots
    for next in board.around(spots[searched]) {
      if board.hue_at(next) == hue and not spots.has(next) { spots.push(next) }
    }

    prove every spot in board.around(before[searched]) {
      if cell_at(board, spot) == hue { spots.has(spot) }
    }

    searched += 1
  }

  spots
}

// Whichever of its cells is tapped, a patch has the same cells.
pub proof fn is_same_from_any_cell(
  board: Board,
  start: Spot,
  spots: [Spot],
  member: Spot,
  others: [Spot],
) {
  require is_patch(board, start, spots) and spots.has(member) and is_patch(board, member, others)
  claim every spot: Spot { spots.has(spot) == others.has(spot) }

  prove every i in 0..spots.size { others.has(spots[i]) == others.has(start) } by {
    is_all_in_or_all_out(board, start, spots, member, others, i)
  }

  prove every i in 0..others.size { spots.has(others[i]) == spots.has(member) } by {
    is_all_in_or_all_out(board, member, others, start, spots, i)
  }
}

// Follows the path back from a patch's cell to its first. No step enters or leaves another patch.
proof fn is_all_in_or_all_out(
  board: Board,
  start: Spot,
  spots: [Spot],
  other_start: Spot,
  others: [Spot],
  at: Int,
) {
  require is_patch(board, start, spots) and is_patch(board, other_start, others)
  require 0 <= at < spots.size
  claim others.has(spots[at]) == others.has(start)
  decreases at

  if at > 0 {
    earlier = range_list(0, at).first_where(i => touches(board.columns.size, spots[i], spots[at]))
      else return
    is_all_in_or_all_out(board, start, spots, other_start, others, earlier)
    prove touches(board.columns.size, spots[at], spots[earlier])
  }
}

// Lists each of the board's patches once.
pub fn all_patches(board: Board) -> List<List<Spot>> {
  claim are_separate_patches(board, result)
  claim every spot in board.spots() { is_in_any(result, spot) }

  var patches = List<List<Spot>>()
  var is_seen = board.columns.map(hues => List.filled(hues.size, false))
  for spot in board.spots() {
    // A cell has been seen exactly when it's in one of the patches so far.
    invariant every other: Spot {
      if board.has(other) {
        is_seen[other.column][other.row] == is_in_any(patches, other)
      }
    }

    if is_seen[spot.column][spot.row] { continue }
    patch = patch_at(board, spot)
    for done, member in patch {
      invariant every other: Spot {
        if board.has(other) {
          is_seen[other.column][other.row]
            == (is_in_any(patches, other) or patch[..done].has(other))
        }
      }

      is_seen[member.column][member.row] = true
    }

    prove every earlier in patches {
      every i in 0..patch.size { not earlier.has(patch[i]) }
    } by {
      shares_no_cell(board, patch, earlier)
    }

    patches.push(patch)
  }

  patches
}

spec fn is_in_any(patches: [List<Spot>], spot: Spot) -> Bool {
  any patch in patches { patch.has(spot) }
}

// Each is a whole patch, and no two share a cell.
spec fn are_separate_patches(board: Board, patches: [List<Spot>]) -> Bool {
  every i, patch in patches {
    patch.size > 0 and is_patch(board, patch[0], patch) and every earlier in 0..i {
      every spot in patch { not patches[earlier].has(spot) }
    }
  }
}

proof fn shares_no_cell(board: Board, patch: [Spot], other: [Spot]) {
  require patch.size > 0 and is_patch(board, patch[0], patch)
  require other.size > 0 and is_patch(board, other[0], other) and not other.has(patch[0])
  claim every i in 0..patch.size { not other.has(patch[i]) }

  prove every i in 0..patch.size { not other.has(patch[i]) } by {
    is_all_in_or_all_out(board, patch[0], patch, other[0], other, i)
  }
}
