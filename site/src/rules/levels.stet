// The bubbles on offer: three lessons, a ladder of harder ones, one for each day and one for each
// code.
import time { Date }
import ./blower { Recipe, blow }
import ./board { Board, Spot }
import ./codes { Code }
import ./free
import ./puzzle { Puzzle }

pub const last_number = 24

pub type Number = Int where 1 <= it <= last_number
pub type Level = numbered(Number) | daily(Date) | free(Code)

const falling_one_row = ["1001001001", "1001001001", "1221221221", "1111111111"]
const falling_two_rows = ["0220110220", "0220220220", "0110220110", "0000000000"]
const joined_at_the_back = ["0011111100", "0011111100", "2211111122", "2200000022"]

table recipe_for(number: Number) -> Recipe {
  1..=6   => Recipe { columns: 8, rows: 3, cycle: 3, spare_moves: 2 }
  7..=9   => Recipe { columns: 8, rows: 3, cycle: 4, spare_moves: 2 }
  10..=12 => Recipe { columns: 8, rows: 4, cycle: 4, spare_moves: 3 }
  13..=15 => Recipe { columns: 10, rows: 4, cycle: 4, spare_moves: 3 }
  16..=18 => Recipe { columns: 10, rows: 5, cycle: 4, spare_moves: 3 }
  19..=21 => Recipe { columns: 10, rows: 5, cycle: 5, spare_moves: 3 }
  else    => Recipe { columns: 12, rows: 5, cycle: 5, spare_moves: 3 }
}

const daily_recipe = Recipe { columns: 10, rows: 5, cycle: 4, spare_moves: 3 }

pub fn Level.puzzle(self) -> Puzzle {
  match self {
    :numbered(1) => lesson(falling_one_row, [(1, 1), (4, 1), (7, 1), (0, 0)], spare_moves: 1)
    :numbered(2) => lesson(falling_two_rows, [(1, 1), (4, 1), (7, 1), (0, 0)])
    :numbered(3) => lesson(joined_at_the_back, [(0, 0), (4, 0), (4, 0)])
    :numbered(number) => blow(recipe_for(number), number)
    :daily(date) => blow(daily_recipe, seed_for(date))
    :free(code) => free.puzzle_for(code)
  }
}

fn seed_for(date: Date) -> Int { date.year * 10_000 + date.month * 100 + date.day }

pub proof fn each_day_has_its_own_seed(one: Date, other: Date) {
  claim (seed_for(one) == seed_for(other)) == (one == other)
}

fn lesson(rows: [Str], taps: [(Int, Int)], spare_moves: Int = 0) -> Puzzle {
  solution = taps.map(((column, row)) => Spot { column, row })
  Puzzle.checked(Board.drawn(3, rows), solution.size + spare_moves, solution)
    else panic("a lesson's solution doesn't clear it")
}

pub fn Level.title(self) -> Text {
  match self {
    :numbered(number) => "Bubble {number}"
    :daily(_) => "Daily bubble"
    :free(code) => code.kind.difficulty.label
  }
}

// The name that a bubble is saved under, and that its link gives.
pub fn Level.key(self) -> Text {
  match self {
    :numbered(number) => "{number}"
    :daily(date) => "{date}"
    :free(code) => code.text()
  }
}

pub fn Level.from_key(key: Str) -> Level? {
  if Date.parse(key) is some(date) { return :daily(date) }
  if Code.parse(key) is some(code) { return :free(code) }
  :numbered(try Number.of(try key.to_int()))
}

// This takes only the key's own spelling, where `from_key` would read 007 as 7.
pub fn Level.named(key: Str) -> Level? {
  claim every level: Level { (result == level) == (level.key() == key) }

  prove every level: Level { Level.from_key(level.key()) == level } by { a_key_leads_back(level) }
  level = try Level.from_key(key)
  if level.key() == key { level } else { none }
}

// So no two bubbles share their stars, their best or their kept try.
pub proof fn a_key_leads_back(level: Level) { claim Level.from_key(level.key()) == level }

pub fn Level.next(self) -> Level? {
  :numbered(number) = self else return none
  :numbered(try Number.of(number + 1))
}

pub table advice_for(level: Level) -> Str {
  :numbered(1)  => "Empty the bubble. Clear a sky-blue patch, and the gold above it turns rose as it falls."
  :numbered(2)  => "A cell takes one step through the cycle for every row that it falls."
  :numbered(3)  => "Drag the bubble to turn it. Patches connect across the back."
  :numbered(7)  => "The cycle has four colors now."
  :numbered(19) => "The cycle has five colors now."
  else          => "Look for a fall that makes patches join."
}
