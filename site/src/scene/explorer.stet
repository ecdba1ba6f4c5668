// Draws the explorer, as a flat figure whose feet are at zero.
import browser
import ../rules/grid { Heading }
import ./brush { Brush }
import ./color { brass, daylight, shadow }
import ./lens { Place }

const boots = "#33241c"
const coat = "#1f6f73"
const dark_coat = "#17565a"
const skin = "#eab88c"
const hair = "#3a2418"
const leather = "#7c4a28"
const scarf = "#d9442e"

// `stride` swings between -1 and 1 during a step, and is 0 at rest.
pub fn draw(brush: Brush, place: Place, heading: Heading, stride: F64) {
  brush.lying(place, () => {
    brush.glow(130.0, daylight, 0.3)
    brush.oval(3.0, 2.0, 27.0, 20.0, shadow.css(alpha: 0.4))
  })

  brush.facing(place, () => {
    brush.pen.translate(0, 6.0 - 7.0 * stride.abs())
    if heading == :west { brush.pen.scale(-1, 1) }
    draw_legs(brush, stride)
    match heading {
      :north => draw_back(brush)
      :south => draw_front(brush)
      :east | :west => draw_side(brush)
    }

    draw_hat(brush)
    draw_lantern(brush, stride)
  })
}

fn draw_legs(brush: Brush, stride: F64) {
  for side in [-1.0, 1.0] {
    foot = side * (7.0 + 5.0 * stride)
    brush.stroke_path("M{side * 6.0} -24L{foot} -5", "#57432f", 9.0)
    brush.oval(foot + 1.0, -3.0, 7.0, 5.0, boots)
  }
}

fn draw_front(brush: Brush) {
  brush.fill_path("M-20-26V-54Q-20-61-12-61H12Q20-61 20-54V-26Z", leather)
  draw_coat(brush)
  brush.stroke_path("M-9-52V-31M9-52V-31", leather, 3.5)
  brush.oval(0.0, -66.0, 13.0, 13.0, skin)
  for x in [-5.0, 5.0] { brush.oval(x, -64.0, 1.8, 2.3, hair) }
  brush.stroke_path("M-10-54Q0-48 10-54M4-51L6-42", scarf, 6.0)
}

fn draw_back(brush: Brush) {
  draw_coat(brush)
  brush.oval(0.0, -66.0, 13.0, 13.0, hair)
  brush.fill_path("M-15-27V-52H15V-27Q15-22 10-22H-10Q-15-22-15-27Z", leather)
  brush.stroke_path("M-7-33H7", "#5b341b", 8.0)
  brush.stroke_path("M-14-53H14", "#d8c79c", 10.0)
}

fn draw_side(brush: Brush) {
  brush.fill_path("M-8-54H-22Q-28-54-28-48V-30Q-28-24-22-24H-8Z", leather)
  brush.oval(-20.0, -57.0, 7.0, 7.0, "#d8c79c")
  draw_coat(brush)
  brush.oval(-1.0, -66.0, 13.0, 13.0, hair)
  brush.oval(3.0, -65.0, 11.0, 12.0, skin)
  brush.oval(8.0, -64.0, 1.8, 2.3, hair)
  brush.stroke_path("M-9-54Q0-49 9-53", scarf, 6.0)
}

fn draw_coat(brush: Brush) {
  brush.fill_path("M-16-19L-14-48Q-13-56 0-56Q13-56 14-48L16-19Q0-14-16-19Z", coat)
  brush.stroke_path("M-13-28Q0-25 13-28", boots, 3.5)
  brush.stroke_path("M11-48L23-38", dark_coat, 8.0)
}

fn draw_hat(brush: Brush) {
  brush.oval(0.0, -75.0, 24.0, 8.0, "#5e3a1f")
  brush.fill_path("M-13-76L-11-89Q-6-94 0-91Q6-94 11-89L13-76Q0-71-13-76Z", "#8a5a30")
  brush.stroke_path("M-11.5-78Q0-74 11.5-78", boots, 3.0)
}

fn draw_lantern(brush: Brush, stride: F64) {
  brush.pen.translate(25, -37)
  brush.pen.rotate(0.35 * stride)
  brush.oval(0.0, 0.0, 4.0, 4.0, skin)
  brush.pen.translate(0, 13)
  brush.glow(42.0, brass, 0.75)
  brush.fill_path("M-5-6H5L6 7H-6Z", daylight.css())
  brush.stroke_path("M-5-6H5L6 7H-6ZM0-6V-10", boots, 2.0)
}
