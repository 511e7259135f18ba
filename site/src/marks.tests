// The marks that tell the colors apart on the bubble.
import test_tabs { css, wait }
import ./helpers { canvas, cell, open_game }
import ./picture/globe { Globe, reach }

with test_tabs

// These points are in a mark's own units, and no two marks cover the same ones.
const probes = [(0.0, -6.3), (-7.0, 6.0), (4.7, -4.7), (0.0, 6.2)]

test "each color has its own mark on the bubble" {
  set_time_limit(120s)
  (column, expected) = each(
    (9, "#.##"),   // A gold circle.
    (8, "..##"),   // A rose heart.
    (0, "#..#"),   // A sky diamond.
    (11, "##.#"),  // A mint triangle.
    (2, "#..."),   // A violet star.
  )
  tab = open_game("22", [])
  tab.set_reduced_motion(true)
  tab.resize(1200, 900)

  // Pointing at the map brings that column to the front.
  tab.hover(cell(column, 0))
  tab.hover(css("h1"))
  wait(2s)

  globe = Globe { columns: 12, rows: 5, facing: F64(column) + 0.5 }
  (middle, unit) = (globe.project(globe.facing, 2.5), 0.018 * globe.cell_size(2.5))
  scale = tab.bounding_box(canvas).width / 2.0 / reach
  brightness = probes.map(((x, y)) => {
    color = tab.color_at(canvas, (reach + x * unit) * scale, (reach + middle.y + y * unit) * scale)
    max(color.r, max(color.g, color.b))
  })

  expect brightness.map(level => if level < 190 { "#" } else { "." }).join("") == expected
}
