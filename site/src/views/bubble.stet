// The canvas, and the pointer's work on it.
import browser
import extra/gestures
import ../picture/globe { reach }
import ../picture/scene { Scene }
import ../rules/board { Spot }
import ../state/aiming
import ../state/play
import ../state/turning

var pointers = gestures.Pointers.new()
var flick = gestures.Flick.new()

// A flick carries the bubble as far as it would go in this many milliseconds.
const flick_time = 160.0

pub view Bubble() {
  <canvas
    role="img"
    aria-label="The bubble"
    class.aiming={aiming.preview is not none}
    on.mount={await animate(element)}
    on.pointerdown={press(event)}
    on.pointermove={move(event)}
    on.pointerup={lift(event)}
    on.pointercancel={@pointers.cancel(event)}
    on.pointerleave={leave(event)}
  ></canvas>
}

fn press(event: PointerEvent) {
  if event.button != 0 { return }
  @pointers.press(event)
  @flick = gestures.Flick.new()
  turning.glide_by(0.0)
}

fn move(event: PointerEvent) {
  if @pointers.move(event) is some(motion) {
    @flick.add(motion, event.time_stamp)
    turning.turn_by(columns_dragged(motion.dx, event))
  } else if @pointers.count() == 0 {
    aiming.aim_at(spot_under(event))
  }
}

fn lift(event: PointerEvent) {
  if @pointers.lift(event) {
    if spot_under(event) is some(spot) { aiming.choose(spot) } else { aiming.aim_at(none) }
  } else if @flick.speed(event.time_stamp) is some((across, _)) {
    turning.glide_by(columns_dragged(across * flick_time, event))
  }
}

// A finger leaves each time that it's lifted, and so may a pen, so their previews have to stay.
pub fn leave(event: PointerEvent) {
  claim if event.touch or event.pen {
    aiming.aim_at never called
  } else {
    aiming.aim_at(none) called
  }

  if not event.touch and not event.pen { aiming.aim_at(none) }
}

// The scale keeps the cell at the front of the bubble under the pointer.
fn columns_dragged(pixels: F64, event: PointerEvent) -> F64 {
  -pixels / event.width * 2.0 * reach / turning.shown_globe.column_width(F64(play.rows) / 2.0)
}

fn spot_under(event: PointerEvent) -> Spot? {
  scale = 2.0 * reach / event.width
  turning.shown_globe.spot_under(event.x * scale - reach, event.y * scale - reach)
}

fn animate(canvas: HTMLCanvasElement) {
  pen = canvas.get_context("2d") else return
  var last_frame = await Window.next_frame()
  loop {
    now = await Window.next_frame()
    turning.advance((now - last_frame) / 1000.0)
    last_frame = now
    scene_at(now).paint(pen, fit(canvas))
  }
}

fn scene_at(frame_time: F64) -> Scene {
  Scene {
    globe: turning.shown_globe,
    tiles: aiming.still_tiles,
    hinted: play.hinted,
    outcome: play.outcome,
    moves_left: play.game.moves_left(),
    latest: play.latest,
    age: F64((Clock.monotonic() - play.latest_at).ms()) / 1000.0,
    clock: frame_time / 1000.0,
    is_calm: Window.matches_media("(prefers-reduced-motion: reduce)"),
  }
}

// Gives the canvas a pixel for each of the screen's, up to a point, and returns its width in those.
fn fit(canvas: HTMLCanvasElement) -> F64 {
  size = (F64(canvas.client_width) * min(window.device_pixel_ratio, 2.0)).to_int_clamped(1, 1600)
  if canvas.width != size {
    canvas.width = size
    canvas.height = size
  }

  F64(size)
}
