// Paints one frame.
import browser
import ../rules/board { Spot }
import ../rules/game { Fall, Outcome }
import ./cells
import ./draining { eased }
import ./film
import ./globe { Globe, reach }
import ./spray
import ./tiles { Tile }
import ./tints

// The latest thing that happened to the bubble.
pub type Happening = blown | tapped(Fall) | undone

pub data Scene {
  globe: Globe,
  // What's on the bubble once it has finished draining.
  tiles: List<Tile>,
  hinted: Spot?,
  outcome: Outcome,
  moves_left: Int,
  latest: Happening,
  // How long ago `latest` happened, in seconds.
  age: F64,
  // The time that the film swirls by, in seconds.
  clock: F64,
  // Someone who has asked for less motion sees the cells fall, and nothing else move.
  is_calm: Bool,
}

// `size` is the canvas's width in its own pixels.
pub fn Scene.paint(self, pen: CanvasRenderingContext2D, size: F64) {
  pen.reset_transform()
  pen.clear_rect(0, 0, size, size)
  pen.translate(size / 2.0, size / 2.0)
  pen.scale(size / 2.0 / reach, size / 2.0 / reach)
  pen.line_join = :round

  since_drained = @age - if @latest is :tapped(move) { draining.duration(move) } else { 0.0 }
  has_burst = @outcome == :popped and since_drained >= 0.0
  if has_burst and (@is_calm or since_drained > spray.burst_seconds) { return }

  if not @is_calm { @wobble(pen) }
  if @latest is :tapped(move) and since_drained < 0.0 {
    cells.paint(pen, @globe, draining.tiles_at(move, @age))
  } else {
    cells.paint(pen, @globe, @tiles)
    if @tiles.first_where(tile => @hinted == tile.spot) is some(tile) {
      cells.paint_ring(pen, @globe, tile)
    }
  }

  film.paint(pen, if @is_calm { 0.0 } else { @clock })
  if has_burst {
    spray.paint_burst(pen, @tiles.map(tile => tile.color) + [tints.white], since_drained)
  }

  if not @is_calm { @paint_small_bubbles(pen) }
}

// The bubble swells when it's blown, shakes when it's tapped, and trembles on its last moves.
fn Scene.wobble(self, pen: CanvasRenderingContext2D) {
  swell = if @latest is :blown { 0.7 + 0.3 * eased(@age / 0.4) } else { 1.0 }
  shake = 0.02 * (-@age * 4.0).exp() * (@age * 14.0).sin()
  strain = if @outcome == :cleared { 0.0 } else { F64(max(0, 3 - max(1, @moves_left))) }
  squash = shake + 0.005 * (@clock * 1.3).sin() + 0.002 * strain * (@clock * 11.0).sin()
  pen.scale(swell * (1.0 + squash), swell * (1.0 - squash))
}

fn Scene.paint_small_bubbles(self, pen: CanvasRenderingContext2D) {
  :tapped(move) = @latest else return
  spray.paint_fizz(
    pen,
    @globe,
    move.patch.map(spot => tiles.tile_at(move.before, spot, _ => false)),
    @age,
  )
  if @outcome == :cleared { spray.paint_froth(pen, @age) }
}
