// Draws the shaft that the floor hangs in. Nothing here moves unless the camera does.
import browser
import ./brush { Brush }
import ./color { Color, night, noise, rgb }
import ./lens { Place }
import ./pieces { octagon }
import ./slab { point_depth }

// How far north of the pivot the wall with the door is.
pub const far_wall = 5.3

const side_wall = 7.5
const course_height = 0.8
const brick_width = 1.5

const masonry = rgb(104.0, 84.0, 66.0)
const mist = rgb(26.0, 74.0, 80.0)

pub fn draw(brush: Brush) {
  brush.pen.fill_style = night.css()
  brush.pen.fill_rect(0, 0, brush.lens.width, brush.lens.height)

  west_corner = Place { east: -side_wall, north: far_wall }
  east_corner = Place { east: side_wall, north: far_wall }
  draw_wall(brush, west_corner, Place { east: 1.0 }, 1.0)
  draw_wall(brush, west_corner, Place { north: -1.0 }, 0.7)
  draw_wall(brush, east_corner, Place { north: -1.0 }, 0.8)
  brush.facing(Place { up: -9.0 }, () => brush.glow(1300.0, mist, 0.85))
  draw_spire(brush)
}

// Lays courses of bricks from a corner, each offset by half a brick from the one below.
fn draw_wall(brush: Brush, corner: Place, direction: Place, light: F64) {
  length = 2.0 * side_wall
  for course in -14..10 {
    for index in 0..11 {
      start = (F64(index) - 0.5 * F64(course.floor_mod(2))) * brick_width
      (from, to) = (max(start, 0.0) + 0.025, min(start + brick_width, length) - 0.025)
      if from >= to { continue }
      left = (corner + direction * from).raised(F64(course) * course_height)
      right = (corner + direction * to).raised(F64(course) * course_height)
      color = in_torchlight(masonry * (light * (0.8 + 0.3 * noise(course, index))), left, right)
      rise = course_height - 0.06
      brush.fill([left, right, right.raised(rise), left.raised(rise)], color.css())
    }
  }
}

// The walls fade into the dark, away from the door's torches.
fn in_torchlight(color: Color, left: Place, right: Place) -> Color {
  offset = (left + right) * 0.5 - Place { north: far_wall, up: 1.0 }
  distance = (0.5 * offset.east.pow(2.0) + 0.3 * offset.north.pow(2.0) + offset.up.pow(2.0)).sqrt()
  night.mixed(color, (-distance * distance / 42.0).exp())
}

// The spire rises from the depths to the one point that the floor rests on.
fn draw_spire(brush: Brush) {
  for drum in reverse 0..16 {
    top = Place { up: -point_depth - F64(drum) }
    radius = 0.04 + 0.34 * F64(drum).pow(0.72)
    lower_radius = 0.04 + 0.34 * F64(drum + 1).pow(0.72)
    color = (masonry * (1.5 + 0.2 * noise(drum, 0))).mixed(mist * 0.75, min(F64(drum) / 11.0, 1.0))
    brush.solid(octagon(top.raised(-0.96), lower_radius), octagon(top, radius), color)
  }
}
