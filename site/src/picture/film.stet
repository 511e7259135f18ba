// Paints the soap film itself: its sheen, its rim and the light that it reflects.
import browser
import math { tau }
import ./tints { white }

pub fn paint(pen: CanvasRenderingContext2D, seconds: F64) {
  pen.save()
  pen.begin_path()
  pen.arc(0, 0, 1.01, 0, tau)
  pen.clip()
  pen.global_composite_operation = :screen
  paint_sheen(pen, seconds)
  paint_rim(pen, seconds)
  paint_reflections(pen)
  pen.restore()
}

// Clouds of color drift around the rim.
fn paint_sheen(pen: CanvasRenderingContext2D, seconds: F64) {
  for cloud in 0..7 {
    phase = F64(cloud) * tau / 7.0
    angle = phase + seconds * 0.11 + 0.4 * (seconds * 0.3 + phase * 3.0).sin()
    (x, y) = (1.12 * angle.cos(), 1.12 * angle.sin())
    hue = F64(cloud) * 103.0 + seconds * 9.0
    glow = pen.create_radial_gradient(x, y, 0, x, y, 0.62)
    glow.add_color_stop(0, "hsl({hue} 100% 70% / 0.5)")
    glow.add_color_stop(1, "hsl({hue + 60.0} 100% 60% / 0)")
    pen.fill_style = glow
    pen.fill_rect(x - 0.62, y - 0.62, 1.24, 1.24)
  }
}

fn paint_rim(pen: CanvasRenderingContext2D, seconds: F64) {
  glow = pen.create_radial_gradient(0, 0, 0.86, 0, 0, 1.01)
  for (offset, opacity) in [(0.0, 0.0), (0.7, 0.1), (1.0, 0.36)] {
    glow.add_color_stop(offset, white.css(opacity: opacity))
  }

  pen.fill_style = glow
  pen.fill_rect(-1.1, -1.1, 2.2, 2.2)

  rainbow = pen.create_conic_gradient(seconds * 0.2, 0, 0)
  for step in 0..=12 {
    rainbow.add_color_stop(F64(step) / 12.0, "hsl({step * 60} 100% 84% / 0.85)")
  }

  pen.stroke_style = rainbow
  pen.line_width = 0.012
  pen.begin_path()
  pen.arc(0, 0, 1.005, 0, tau)
  pen.stroke()
}

// A window is reflected at the top left, and again, more faintly, by the far wall.
fn paint_reflections(pen: CanvasRenderingContext2D) {
  paint_glint(pen, 3.62, 4.42, 0.04, 0.75)
  paint_glint(pen, 4.48, 4.68, 0.016, 0.75)
  paint_glint(pen, 0.5, 1.25, 0.025, 0.4)
}

// A glint is a crescent that follows the rim from one angle to another.
fn paint_glint(pen: CanvasRenderingContext2D, from: F64, to: F64, width: F64, opacity: F64) {
  radius = 0.94
  middle = (from + to) / 2.0
  bulge = 2.0 * (radius - width) - radius * ((to - from) / 2.0).cos()
  pen.fill_style = white.css(opacity: opacity)
  pen.begin_path()
  pen.arc(0, 0, radius, from, to)
  pen.quadratic_curve_to(
    bulge * middle.cos(),
    bulge * middle.sin(),
    radius * from.cos(),
    radius * from.sin(),
  )
  pen.fill()
}
