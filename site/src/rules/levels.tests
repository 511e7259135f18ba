import ./game { Game }
import ./solver { hasty_move_count }

fn is_won_by_its_solution(puzzle: Puzzle) -> Bool {
  var game = Game(puzzle)
  for spot in puzzle.solution { _ = game.tap(spot) }
  game.outcome() == :cleared
}

test "every numbered bubble is won by its solution, and lost in haste" {
  number = each(1..=last_number)
  puzzle = Level.numbered(number).puzzle()
  expect is_won_by_its_solution(puzzle)
  expect hasty_move_count(puzzle.board) > puzzle.move_limit
}

test "each day has a bubble of its own" {
  day = Date.parse(each("2027-01-08", "2027-12-31", "2028-02-28", "9999-12-30"))
    else panic("no date")
  puzzle = Level.daily(day).puzzle()
  expect is_won_by_its_solution(puzzle)
  expect puzzle.board != Level.daily(day.plus_days(1) else day).puzzle().board
}

test "the ladder ends at its last bubble" {
  expect Level.numbered(23).next() == some(Level.numbered(24))
  expect Level.numbered(24).next() is none
}

test "a level is found again by its key" {
  key = each("1", "24", "2027-01-08")
  expect Level.from_key(key)?.key() == key
  expect Level.from_key(each("", "0", "25", "2027-02-30")) is none
}

// Saved stars and games only name their level, so a change to the blower would change what they
// mean.
test "the numbered bubbles stay as they are" {
  expect [4, 12, 18, 24].map(number => Level.numbered(number).puzzle().par()) == [5, 9, 9, 16]
}
