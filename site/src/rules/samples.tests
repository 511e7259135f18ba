// Boards and games for the tests to share.
import ./board { Board, Cycle, Hue, Spot }
import ./game { Game }
import ./levels { Level }

// Few large boards that are generated directly keep to their cycle, so tests take one of these.
pub data Sketch { cycle: Cycle, columns: List<List<Hue>> }

pub fn Sketch.board(self) -> Board {
  Board(@cycle, @columns.map(hues => hues.map(hue => hue % @cycle)))
}

// Each is a column and a row, counted from 0 at the map's bottom left.
pub type Taps = List<(Int, Int)>

// These are whole games of bubble 1, which has par 4 and allows 5 moves.
pub const win_at_par: Taps = [(1, 1), (4, 1), (7, 1), (0, 0)]
pub const win_over_par: Taps = [(1, 2), (1, 1), (4, 1), (7, 1), (0, 0)]
pub const pop: Taps = [(1, 2), (4, 2), (7, 2), (1, 1), (4, 1)]

// Bubble 21 has par 11.
pub const win_under_par_on_21: Taps = [
  (2, 2), (5, 0), (8, 0), (0, 0), (8, 2), (0, 0), (0, 0), (1, 0), (6, 0), (7, 0),
]

// This wins the daily bubble of the day on which page tests start, in 2027.
pub const win_on_1_march: Taps = [
  (7, 2), (4, 0), (7, 3), (4, 0), (9, 2), (4, 0), (0, 0), (1, 2), (5, 0), (0, 0),
]

pub fn game_after(key: Str, taps: [(Int, Int)]) -> Game {
  level = Level.named(key) else panic("there's no such bubble")
  var game = Game(level.puzzle())
  game.follow(taps.map(((column, row)) => Spot { column, row }))
  game
}

pub fn lesson_after(taps: [(Int, Int)]) -> Game { game_after("1", taps) }
