// Paints tiles on the bubble.
import browser
import math { tau }
import ./globe { Globe, Point }
import ./tiles { Tile }
import ./tints { Color, Tint, night, white }

type Side = front | back

// Paints onto an empty canvas, since it thins out whatever is near the rim.
pub fn paint(pen: CanvasRenderingContext2D, globe: Globe, tiles: [Tile]) {
  pen.save()
  pen.begin_path()
  pen.arc(0, 0, 1.005, 0, tau)
  pen.clip()
  paint_front(pen, globe, tiles.filter(tile => tile.fate != :is_cleared), is_aimed_at: false)
  paint_front(pen, globe, tiles.filter(tile => tile.fate == :is_cleared), is_aimed_at: true)
  for tile in tiles { paint_face(pen, globe, tile) }
  thin_toward_rim(pen)
  paint_back(pen, globe, tiles)
  pen.restore()
}

// Every edge is stroked before any tile is filled, which leaves a line only around each patch.
fn paint_front(pen: CanvasRenderingContext2D, globe: Globe, tiles: [Tile], is_aimed_at: Bool) {
  shapes = tiles.filter_map(tile => (try shape_of(globe, tile, :front), tile.color))
  pen.line_width = if is_aimed_at { 0.045 } else { 0.016 }
  for (shape, color) in shapes {
    pen.stroke_style = color.mixed(white, if is_aimed_at { 1.0 } else { 0.6 }).css()
    pen.stroke(shape)
  }

  for (shape, color) in shapes {
    fill_seamlessly(pen, shape, color.mixed(white, if is_aimed_at { 0.3 } else { 0.0 }))
  }
}

// The thin stroke covers the hairline that a canvas leaves between two shapes that meet.
fn fill_seamlessly(pen: CanvasRenderingContext2D, shape: Path2D, color: Color) {
  pen.line_width = 0.006
  pen.fill_style = color.css()
  pen.stroke_style = color.css()
  pen.fill(shape)
  pen.stroke(shape)
}

// The far side shows faintly through the gaps.
fn paint_back(pen: CanvasRenderingContext2D, globe: Globe, tiles: [Tile]) {
  pen.global_composite_operation = :destination_over
  for tile in tiles {
    shape = shape_of(globe, tile, :back) else continue
    pen.fill_style = tile.color.css(opacity: 0.12)
    pen.fill(shape)
  }

  pen.global_composite_operation = :source_over
}

fn thin_toward_rim(pen: CanvasRenderingContext2D) {
  fade = pen.create_radial_gradient(-0.12, -0.15, 0, 0, 0, 1)
  for (offset, opacity) in [(0.0, 0.03), (0.6, 0.12), (0.88, 0.32), (1.0, 0.75)] {
    fade.add_color_stop(offset, night.css(opacity: opacity))
  }

  pen.global_composite_operation = :destination_out
  pen.fill_style = fade
  pen.fill_rect(-1.1, -1.1, 2.2, 2.2)
  pen.global_composite_operation = :source_over
}

// Returns the part of a tile that's on one side of the bubble. Its other points are moved to the
// rim.
fn shape_of(globe: Globe, tile: Tile, side: Side) -> Path2D? {
  points = tile.outline().map(((x, y)) => globe.project(tile.across() + x, tile.up + y))
  if not points.any(point => side_of(point) == side) { return none }

  shape = Path2D()
  for point in points {
    distance = if side_of(point) == side { 1.0 } else { point.x.hypot(point.y) }
    shape.line_to(point.x / distance, point.y / distance)
  }

  shape.close_path()
  shape
}

fn side_of(point: Point) -> Side {
  if point.depth > 0.0 { :front } else { :back }
}

fn paint_face(pen: CanvasRenderingContext2D, globe: Globe, tile: Tile) {
  claim before paint_bead(_, tint, rows) { tile.fate == :falls(rows, tint) }

  // Someone who can't tell the colors apart plays by the marks alone.
  claim before paint_mark(_, tint, _) {
    tint == if tile.fate is :falls(_, landed) { landed } else { tile.tint }
  }

  on_tile(pen, globe, tile, () => match tile.fate {
    :falls(rows, tint) => paint_bead(pen, tint, rows)
    else => paint_mark(pen, tile.tint, tile.color)
  })
}

fn paint_mark(pen: CanvasRenderingContext2D, tint: Tint, color: Color) {
  pen.scale(0.018, 0.018)
  pen.fill_style = color.mixed(night, 0.45).css()
  pen.fill(Path2D(tint.mark))
}

// A bead has the color that its cell will land with, and says how many rows it will fall.
fn paint_bead(pen: CanvasRenderingContext2D, tint: Tint, rows: Int) {
  claim before write_on_bead(_, label) { label == "↓{rows}" }
  claim write_on_bead called

  pen.begin_path()
  pen.arc(0, 0, 0.36, 0, tau)
  pen.fill_style = tint.color().css()
  pen.fill()
  pen.line_width = 0.04
  pen.stroke_style = night.css()
  pen.stroke()

  pen.save()
  pen.translate(0, -0.13)
  pen.scale(0.75, 0.75)
  paint_mark(pen, tint, tint.color())
  pen.restore()
  write_on_bead(pen, "↓{rows}")
}

// Browsers enlarge a tiny font, so this one is drawn large and scaled down.
fn write_on_bead(pen: CanvasRenderingContext2D, label: Str) {
  pen.scale(0.01, 0.01)
  pen.font = "bold 23px system-ui, sans-serif"
  pen.text_align = :center
  pen.fill_style = night.css()
  pen.fill_text(label, 0, 24)
}

pub fn paint_ring(pen: CanvasRenderingContext2D, globe: Globe, tile: Tile) {
  on_tile(pen, globe, tile, () => {
    pen.begin_path()
    pen.arc(0, 0, 0.33, 0, tau)
    for (color, width) in [(night, 0.12), (white, 0.07)] {
      pen.stroke_style = color.css()
      pen.line_width = width
      pen.stroke()
    }
  })
}

// Runs `draw` with the pen lying flat on the middle of the tile, which is then about 1 across.
fn on_tile(pen: CanvasRenderingContext2D, globe: Globe, tile: Tile, draw: fn()) {
  middle = globe.project(tile.across(), tile.up)
  if middle.depth < 0.08 { return }

  outward = middle.y.atan2(middle.x)
  size = globe.cell_size(tile.up) * tile.scale
  pen.save()
  pen.translate(middle.x, middle.y)
  pen.rotate(outward)
  pen.scale(size * middle.depth, size)
  pen.rotate(-outward)
  draw()
  pen.restore()
}
