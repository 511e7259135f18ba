import codec
import sha256
import ./fall { drain }
import ./free { every_kind }
import ./game { Game }
import ./patch { all_patches }
import ./solver { hasty_move_count }

fn is_won_by_its_solution(puzzle: Puzzle) -> Bool {
  var game = Game(puzzle)
  for spot in puzzle.solution { _ = game.tap(spot) }
  game.outcome() == :cleared
}

test "every numbered bubble is won by its solution, and lost in haste" {
  number = each(1..=last_number)
  puzzle = Level.numbered(number).puzzle()
  expect is_won_by_its_solution(puzzle)
  expect hasty_move_count(puzzle.board) > puzzle.move_limit
}

// `hasty_move_count` takes one of the patches that tie for largest, and a player may take any.
fn is_won_by_largest_patches(start: Board, moves: Int) -> Bool {
  var boards = Set.of([start])
  for _ in 0..moves {
    var next = Set<Board>()
    for board in boards {
      patches = all_patches(board)
      largest = patches.map(patch => patch.size).max() else return true
      for patch in patches {
        if patch.size == largest { _ = next.add(drain(board, patch)) }
      }
    }

    boards = next
  }

  boards.any(board => board.is_empty())
}

test "just four numbered bubbles can be won by always clearing a largest patch" {
  number = each(1..=last_number)
  puzzle = Level.numbered(number).puzzle()
  expect is_won_by_largest_patches(puzzle.board, puzzle.move_limit) == [6, 7, 8, 11].has(number)
}

test "each day has a bubble of its own" {
  date = day(each("2027-01-08", "2027-12-31", "2028-02-28", "9999-12-30"))
  puzzle = Level.daily(date).puzzle()
  expect is_won_by_its_solution(puzzle)
  expect puzzle.board != Level.daily(date.plus_days(1) else date).puzzle().board
}

// That the blower ends isn't proved.
test "any date has a full bubble, with three moves to spare" (date: Date) {
  set_time_limit(120s)
  puzzle = Level.daily(date).puzzle()
  expect puzzle.board.cell_count() == 50 and puzzle.move_limit == puzzle.par() + 3
}

test "the ladder ends at its last bubble" {
  expect Level.numbered(23).next() == some(Level.numbered(24))
  expect Level.numbered(24).next() is none
}

test "a level is found again by its key" {
  key = each("1", "24", "2027-01-08", "M4T-2718")
  expect Level.from_key(key)?.key() == key
  expect Level.from_key(each("", "0", "25", "2027-02-30")) is none
}

// So no two levels share their stars.
test "any level's key leads back to that level" (level: Level) {
  expect Level.from_key(level.key()) == some(level)
}

// Saved stars and games only name their level, so a change to the blower, the solver or the random
// numbers would change what they mean. If one of the next three tests fails, undo the change, or
// give the new bubbles new keys.
const offered: Str = embed "golden/offered.txt"

test "every numbered bubble stays as it is, and so do some daily and free ones" {
  lines = offered.lines()
  expect lines.size > last_number
  for i, line in lines {
    level = Level.from_key(line.cut(':').0) else panic("a line names no level")
    if i < last_number { expect level == :numbered(i + 1) }
    expect described(level) == line
  }
}

// The days run on into a second January, so that a bubble which repeats each year is seen too.
test "thirteen months of daily bubbles are all different, and stay as they are" {
  set_time_limit(120s)
  lines = day("2027-01-01").through(day("2028-01-31")).map(date => described(:daily(date)))
  expect Set.of(lines.map(line => line.cut_last(':').1 else "")).size == 396
  expect codec.hex(sha256.sha256(lines.join("\n"))[..8]) == "c8596ded7eff1809"
}

test "a hundred free bubbles of each kind are all different, and stay as they are" {
  set_time_limit(120s)
  lines = every_kind().flat_map(kind => {
    List.filled_by(100, i => described(:free(Code { kind, serial: 1 + i * 10_000 })))
  })

  expect Set.of(lines.map(line => line.cut_last(':').1 else "")).size == 2700
  expect codec.hex(sha256.sha256(lines.join("\n"))[..8]) == "d53cbf72578641e8"
}

fn day(text: Str) -> Date { Date.parse(text) else panic("that's no date") }

// Gives a bubble as a line of offered.txt, with its rows from the top down.
fn described(level: Level) -> Text {
  puzzle = level.puzzle()
  board = puzzle.board
  rows = List.filled_by(board.height(), row => board.columns.map(hues => "{hues[row]}").join(""))
  terms = "{board.cycle} colors, par {puzzle.par()} of {puzzle.move_limit}"
  "{level.key()}: {terms}: {rows.reversed().join(" ")}"
}
