import ./game { Game }
import ./habits { is_won_by_habit }

pub fn every_kind() -> List<Kind> {
  List.filled_by(27, i => Kind {
    size: BubbleSize.all[i / 9],
    colors: 3 + i / 3 % 3,
    difficulty: Difficulty.all[i % 3],
  })
}

fn check(code: Code) {
  puzzle = puzzle_for(code)
  letters = code.text()
  (columns, rows) = match letters[0] {
    'S' => (8, 4)
    'M' => (10, 5)
    else => (12, 5)
  }

  expect puzzle.board.columns.map(hues => Int(hues.size)) == List.filled(columns, rows)
  expect puzzle.board.cycle == letters[1] - '0'

  var game = Game(puzzle)
  for spot in puzzle.solution { _ = game.tap(spot) }
  expect game.outcome() == :cleared

  (spare, ruled_out): (Int, List<Habit>) = match letters[2] {
    'G' => (3, [])
    'T' => (1, [:largest_patch])
    else => (0, [:largest_patch, :fewest_patches])
  }

  expect game.moves_left() == spare
  for habit in ruled_out {
    expect not is_won_by_habit(habit, puzzle.board, puzzle.move_limit)
  }
}

test "the first and the last of each kind are full, can be won, and are as hard as they say" {
  set_time_limit(120s)
  check(Code { kind: every_kind()[each(0..27)], serial: each(1, 999_999) })
}

test "so is any other" (code: Code) {
  set_time_limit(120s)
  check(code)
}

test "each kind has a number 1 of its own to fall back on" {
  for kind in every_kind() { expect search(Code { kind, serial: 1 }) is not none }
}

// A search of the first 60,000 of this kind found just these two.
test "a code whose candidates all fail still has a bubble" {
  code = Code.parse(each("S3F-11852", "S3F-19777")) else panic("that's no code")
  expect search(code) is none and puzzle_for(code) == puzzle_for(Code { ..code, serial: 1 })
  check(code)
}
