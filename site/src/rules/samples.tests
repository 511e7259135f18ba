// Generated boards for the tests to share.
import ./board { Board, Cycle, Hue }

// Few large boards that are generated directly keep to their cycle, so tests take one of these.
pub data Sketch { cycle: Cycle, columns: List<List<Hue>> }

pub fn Sketch.board(self) -> Board {
  Board(@cycle, @columns.map(hues => hues.map(hue => hue % @cycle)))
}
