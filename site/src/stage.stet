// The canvas that the chamber is drawn on.
import browser
import ./game
import ./scene/brush { Brush }
import ./scene/lens { Lens }
import ./scene/picture
import ./words

pub view Stage() {
  <canvas
    id="floor"
    role="img"
    aria-label={words.describe(game.shown)}
    on.mount={await paint(element)}
  ></canvas>
}

fn paint(canvas: HTMLCanvasElement) {
  pen = canvas.get_context("2d") else return
  loop {
    lens = Lens { width: F64(canvas.client_width), height: F64(canvas.client_height) }
    picture.draw(wipe(canvas, pen, lens), game.playback)
    _ = await Window.next_frame()
  }
}

// Clears the canvas, and gives it a pixel for each of the screen's so that lines are sharp.
fn wipe(canvas: HTMLCanvasElement, pen: CanvasRenderingContext2D, lens: Lens) -> Brush {
  density = min(window.device_pixel_ratio, 2.0)
  width = (lens.width * density).to_int_clamped(1, 8192)
  height = (lens.height * density).to_int_clamped(1, 8192)
  if canvas.width != width { canvas.width = width }
  if canvas.height != height { canvas.height = height }

  pen.set_transform(density, 0, 0, density, 0, 0)
  pen.clear_rect(0, 0, lens.width, lens.height)
  pen.line_cap = :round
  pen.line_join = :round
  Brush { pen, lens }
}
