// Paints one frame.
import browser
import ./cells
import ./film
import ./globe { Globe, reach }
import ./tiles { Tile }

pub data Scene { globe: Globe, tiles: List<Tile>, seconds: F64 }

// `size` is the canvas's width in its own pixels.
pub fn Scene.paint(self, pen: CanvasRenderingContext2D, size: F64) {
  pen.reset_transform()
  pen.clear_rect(0, 0, size, size)
  pen.translate(size / 2.0, size / 2.0)
  pen.scale(size / 2.0 / reach, size / 2.0 / reach)
  pen.line_join = :round
  cells.paint(pen, @globe, @tiles)
  film.paint(pen, @seconds)
}
