// The canvas.
import browser
import ../picture/globe { Globe }
import ../picture/scene { Scene }
import ../rules/levels { Level }

var board = Level.numbered(16).puzzle().board

pub view Bubble() {
  <canvas role="img" aria-label="The bubble" on.mount={await animate(element)}></canvas>
}

fn animate(canvas: HTMLCanvasElement) {
  pen = canvas.get_context("2d") else return
  loop {
    now = await Window.next_frame()
    size = (F64(canvas.client_width) * min(window.device_pixel_ratio, 2.0)).to_int_clamped(1, 2000)
    if canvas.width != size {
      canvas.width = size
      canvas.height = size
    }

    globe = Globe { columns: @board.width(), rows: @board.height(), facing: 4.0 }
    Scene { globe, board: @board, seconds: now / 1000.0 }.paint(pen, F64(size))
  }
}
