// Boards and games for the tests to share.
import ./board { Board, Cycle, Hue, Spot }
import ./game { Game }
import ./levels { Level }

// Few large boards that are generated directly keep to their cycle, so tests take one of these.
pub data Sketch { cycle: Cycle, columns: List<List<Hue>> }

pub fn Sketch.board(self) -> Board {
  Board(@cycle, @columns.map(hues => hues.map(hue => hue % @cycle)))
}

pub fn lesson_after(taps: [(Int, Int)]) -> Game {
  var game = Game(Level.numbered(1).puzzle())
  game.follow(taps.map(((column, row)) => Spot { column, row }))
  game
}
