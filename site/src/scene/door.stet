// Draws the door in the north wall, with its torches and a lamp for each stone.
import browser
import ./brush { Brush }
import ./color { brass, color_of, daylight, ember, noise, outline_of, sandstone, shadow }
import ./hall { far_wall }
import ./lens { Place, floor_reach }
import ./playback { Playback }

const sill = Place { north: far_wall }

// The door's shapes are in hundredths of a unit, from the middle of its sill.
const doorway = "M-95 0L-80-235H80L95 0Z"

pub fn draw(brush: Brush, playback: Playback, seconds: F64) {
  draw_landing(brush, playback.opening)
  brush.upright(sill, () => {
    brush.fill_path("M-140 0L-120-240H120L140 0Z", (sandstone * 0.62).css())
    brush.stroke_path("M-118-12L-101-228M118-12L101-228", (sandstone * 0.42).css(), 7.0)
    draw_leaves(brush, playback.opening)
    brush.fill_path("M-165-235V-325H165V-235Z", (sandstone * 0.7).css())
    brush.fill_path("M-165-325L-182-348H182L165-325Z", (sandstone * 0.86).css())
  })

  draw_lamps(brush, playback)
  for side in [-1, 1] { draw_torch(brush, side, seconds) }
}

// The landing slides out to meet the floor as the door opens.
fn draw_landing(brush: Brush, opening: F64) {
  depth = 0.55 + (far_wall - floor_reach - 0.55) * opening
  middle = sill + Place { north: -depth / 2.0 }
  brush.solid(
    middle.raised(-0.35).rectangle(1.3, depth / 2.0),
    middle.rectangle(1.4, depth / 2.0),
    sandstone * 0.66,
  )
}

// The two leaves part, and show the daylight behind them.
fn draw_leaves(brush: Brush, opening: F64) {
  brush.fill_path(doorway, daylight.css())
  for side in [-1.0, 1.0] {
    brush.pen.save()
    brush.pen.clip(Path2D(doorway), :nonzero)
    brush.pen.scale(side, 1)
    brush.pen.translate(100.0 * opening, 0)
    brush.fill_path("M-1 2V-240H100V2Z", (sandstone * 0.36).css())
    brush.stroke_path("M0 0V-240M18-20V-50M18-215V-190M66-20V-215", shadow.css(), 4.0)
    brush.stroke_path("M3-122H52M3-116L22-72H3M38-128V-150", (brass * 0.8).css(), 8.0)
    brush.pen.restore()
  }
}

fn draw_lamps(brush: Brush, playback: Playback) {
  stones = playback.room.stones
  for index, stone in stones {
    east = 0.58 * (F64(index) - F64(stones.size - 1) / 2.0)
    color = color_of(stone.symbol)
    is_lit = playback.looks_locked(index)
    brush.facing(sill + Place { east, up: 2.66 }, () => {
      brush.oval(0.0, 0.0, 23.0, 23.0, (if is_lit { color } else { shadow }).css())
      if is_lit { brush.glow(70.0, color * 1.3, 0.8) }
      ink = if is_lit { daylight } else { color * 0.6 }
      brush.stroke_path(outline_of(stone.symbol), ink.css(), 2.2, scale: 1.6)
    })
  }
}

fn draw_torch(brush: Brush, side: Int, seconds: F64) {
  phase = seconds + 9.0 * noise(side, 3)
  flicker = 0.6 * (7.0 * phase).sin() + 0.4 * (17.0 * phase).sin()
  sway = 4.0 * (5.0 * phase).sin()
  brush.facing(sill + Place { east: 2.9 * F64(side), north: -0.2, up: 1.7 }, () => {
    brush.glow(250.0 + 10.0 * flicker, ember, 0.34)
    brush.fill_path("M-17 0Q-24-26 {sway} {-62.0 - 7.0 * flicker}Q24-26 17 0Z", ember.css())
    brush.fill_path("M-9 0Q-13-15 {sway / 2.0} {-36.0 + 4.0 * flicker}Q13-15 9 0Z", "#ffe39a")
    brush.fill_path("M-27-2H27Q22 20 5 23V48H-5V23Q-22 20-27-2Z", shadow.css())
    brush.stroke_path("M-26-1H26", (brass * 0.7).css(), 4.0)
  })
}

// Daylight falls across the floor, so this is drawn over everything else.
pub fn draw_daylight(brush: Brush, opening: F64) {
  if opening == 0.0 { return }
  foot = Place { north: -floor_reach }
  (near, far) = (brush.lens.pixel(sill), brush.lens.pixel(foot))
  beam = brush.pen.create_linear_gradient(near.x, near.y, far.x, far.y)
  beam.add_color_stop(0, daylight.css(alpha: 0.6 * opening))
  beam.add_color_stop(1, daylight.css(alpha: 0.0))

  across = Place { east: opening }
  brush.trace([
    sill - across * 0.95,
    sill + across * 0.95,
    foot + across * 3.0,
    foot - across * 3.0,
  ])
  brush.pen.fill_style = beam
  brush.pen.fill()
  brush.facing(sill.raised(1.1), () => brush.glow(420.0, daylight, 0.55 * opening))
}
