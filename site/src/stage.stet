// The two canvases that the chamber is drawn on. The hall has its own, since it seldom changes.
import browser
import ./game
import ./play_input
import ./rules/route { Route }
import ./scene/brush { Brush }
import ./scene/hall
import ./scene/lens { Lens, pitch_after, playing_pitch }
import ./scene/picture
import ./words

const flickers_a_second = 15.0

pub view Stage() {
  <canvas class="hall" aria-hidden="true" on.mount={await paint_hall(element)}></canvas>
  <canvas
    id="floor"
    role="img"
    aria-label={words.describe(game.shown)}
    class.aiming={game.forecast is not none}
    on.pointerdown={play_input.press(event)}
    on.pointermove={play_input.move(event)}
    on.pointerup={play_input.lift(event)}
    on.pointercancel={play_input.cancel(event)}
    on.pointerleave={game.aim_at(none)}
    on.mount={await paint_room(element)}
  ></canvas>
}

fn is_motion_reduced() -> Bool { Window.matches_media("(prefers-reduced-motion: reduce)") }

fn lens_for(canvas: HTMLCanvasElement) -> Lens {
  pitch = if is_motion_reduced() { playing_pitch } else { pitch_after(game.playback.age) }
  Lens { width: F64(canvas.client_width), height: F64(canvas.client_height), pitch }
}

fn paint_hall(canvas: HTMLCanvasElement) {
  pen = canvas.get_context("2d") else return
  var painted: Lens? = none
  loop {
    lens = lens_for(canvas)
    if painted != lens { hall.draw(wipe(canvas, pen, lens)) }
    painted = lens
    _ = await Window.next_frame()
  }
}

// A player spends most of the time thinking, and then this only paints when the flames flicker.
fn paint_room(canvas: HTMLCanvasElement) {
  pen = canvas.get_context("2d") else return
  var painted: (Lens, Route?, F64)? = none
  loop {
    lens = lens_for(canvas)
    game.look_through(lens)
    seconds = if is_motion_reduced() {
      0.0
    } else {
      (game.playback.age * flickers_a_second).floor() / flickers_a_second
    }

    look = (lens, game.forecast, seconds)
    if painted != look or not game.playback.is_asleep() {
      picture.draw(wipe(canvas, pen, lens), game.playback, game.forecast, seconds)
    }

    painted = look
    _ = await Window.next_frame()
  }
}

// Clears the canvas, and gives it a pixel for each of the screen's so that lines are sharp.
pub fn wipe(canvas: HTMLCanvasElement, pen: CanvasRenderingContext2D, lens: Lens) -> Brush {
  density = min(window.device_pixel_ratio, 2.0)
  width = (lens.width * density).to_int_clamped(1, 8192)
  height = (lens.height * density).to_int_clamped(1, 8192)
  if canvas.width != width { canvas.width = width }
  if canvas.height != height { canvas.height = height }

  pen.set_transform(density, 0, 0, density, 0, 0)
  pen.clear_rect(0, 0, lens.width, lens.height)
  pen.line_cap = :round
  pen.line_join = :round
  Brush { pen, lens }
}
