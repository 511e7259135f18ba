// Paints the small things: the fizz of a cleared patch, the froth of a win and the drops of a pop.
// Each is worked out from its own number and the time, so nothing is kept between frames.
import browser
import math { tau }
import random
import ./globe { Globe }
import ./tiles { Tile }
import ./tints { Color, Tint, white }

const fizz_seconds = 0.9
pub const burst_seconds = 1.3

pub fn paint_fizz(pen: CanvasRenderingContext2D, globe: Globe, cleared: [Tile], seconds: F64) {
  age = seconds / fizz_seconds
  if age >= 1.0 { return }

  var rng = random.new(1)
  for tile in cleared {
    for _ in 0..6 {
      start = globe.project(tile.across() + rng.float() - 0.5, tile.up + rng.float() - 0.5)
      x = start.x * (1.0 + 0.1 * age) + (rng.float() - 0.5) * 0.15 * age
      y = start.y - (0.05 + 0.25 * rng.float()) * age
      opacity = (1.0 - age) * if start.depth > 0.0 { 1.0 } else { 0.35 }
      paint_small_bubble(
        pen,
        x,
        y,
        (0.012 + 0.035 * rng.float()) * (0.5 + age),
        tile.color,
        opacity,
      )
    }
  }
}

// Small bubbles rise through the emptied one for as long as it's shown.
pub fn paint_froth(pen: CanvasRenderingContext2D, seconds: F64) {
  var rng = random.new(2)
  for i in 0..44 {
    (lane, size, delay) = (rng.float() * 2.0 - 1.0, rng.float(), rng.float() * 2.5)
    age = (max(0.0, seconds - delay) / (3.0 + 3.0 * size)).floor_mod(1.0)
    y = 0.92 - 1.84 * age

    // They keep to the sides, which leaves the middle clear for the result.
    x = (0.86 - y * y).abs().sqrt() * (lane.sign() * 0.62 + lane * 0.33)
    opacity = (age * tau / 2.0).sin()
    paint_small_bubble(pen, x, y, 0.012 + 0.045 * size * size, Tint.all[i % 5].color(), opacity)
  }
}

fn paint_small_bubble(
  pen: CanvasRenderingContext2D,
  x: F64,
  y: F64,
  radius: F64,
  color: Color,
  opacity: F64,
) {
  pen.begin_path()
  pen.arc(x, y, radius, 0, tau)
  pen.fill_style = color.css(opacity: 0.35 * opacity)
  pen.fill()
  pen.line_width = 0.005
  pen.stroke_style = color.mixed(white, 0.6).css(opacity: opacity)
  pen.stroke()
}

// The film tears open from the top, and what was left on it falls as drops.
pub fn paint_burst(pen: CanvasRenderingContext2D, colors: [Color], seconds: F64) {
  pen.global_composite_operation = :destination_out
  pen.fill_style = white.css()
  pen.begin_path()
  pen.arc(0.2, -0.9, seconds * tear_speed, 0, tau)
  pen.fill()
  pen.global_composite_operation = :source_over

  var rng = random.new(3)
  for i in 0..220 {
    (angle, distance) = (rng.float() * tau, rng.float().pow(0.25))
    (x, y) = (distance * angle.cos(), distance * angle.sin())
    (speed, radius) = (0.3 * rng.float(), 0.005 + 0.014 * rng.float())
    age = seconds - (x - 0.2).hypot(y + 0.9) / tear_speed
    if age < 0.0 { continue }

    pen.fill_style = colors[i % colors.size].css(opacity: max(0.0, 1.0 - age / 0.9))
    pen.begin_path()
    pen.arc(x * (1.0 + speed * age), y * (1.0 + speed * age) + 0.6 * age * age, radius, 0, tau)
    pen.fill()
  }
}

// In radii of the bubble a second.
const tear_speed = 6.0
