// Draws shapes and solids on the canvas, in perspective.
import browser
import math { tau }
import ./color { Color }
import ./lens { Lens, Place, is_left_of }

pub data Brush { pen: CanvasRenderingContext2D, lens: Lens }

pub fn Brush.trace(self, places: [Place]) {
  @pen.begin_path()
  for place in places {
    pixel = @lens.pixel(place)
    @pen.line_to(pixel.x, pixel.y)
  }
}

pub fn Brush.fill(self, corners: [Place], style: Str) {
  @trace(corners)
  @pen.fill_style = style
  @pen.fill()
}

pub fn Brush.line(self, places: [Place], style: Str, width: F64) {
  @trace(places)
  @pen.stroke_style = style
  @pen.line_width = width * @lens.scale_at(places[0])
  @pen.stroke()
}

pub fn Brush.outline(self, corners: [Place], style: Str, width: F64) {
  @line(corners + [corners[0]], style, width)
}

// Draws a solid from the corners of its bottom and its top, which go counterclockwise.
pub fn Brush.solid(self, bottom: [Place], top: [Place], color: Color) {
  for index, corner in bottom {
    next = (index + 1) % bottom.size
    edge = bottom[next] - corner

    // The light comes from the southwest.
    turn = edge.north.atan2(edge.east)
    light = 0.58 + 0.14 * (turn + 0.6).cos()
    @face([corner, bottom[next], top[next], top[index]], color * light)
  }

  @face(top, color)
}

// Skips a face that's turned away. The thin outline hides the seams between faces.
fn Brush.face(self, corners: [Place], color: Color) {
  if not is_left_of(@lens.pixel(corners[2]), @lens.pixel(corners[0]), @lens.pixel(corners[1])) {
    return
  }

  @fill(corners, color.css())
  @pen.close_path()
  @pen.stroke_style = color.css()
  @pen.line_width = 0.7
  @pen.stroke()
}

// Runs `draw` with the pen's own coordinates lying on the floor, and 100 of them to a unit.
pub fn Brush.lying(self, place: Place, draw: fn()) {
  @on_plane(place, Place { north: -0.01 }, draw)
}

// The same, but on an upright surface that faces south.
pub fn Brush.upright(self, place: Place, draw: fn()) { @on_plane(place, Place { up: -0.01 }, draw) }

fn Brush.on_plane(self, place: Place, downward: Place, draw: fn()) {
  origin = @lens.pixel(place)
  right = @lens.pixel(place + Place { east: 0.01 })
  down = @lens.pixel(place + downward)
  @pen.save()
  @pen.transform(
    right.x - origin.x,
    right.y - origin.y,
    down.x - origin.x,
    down.y - origin.y,
    origin.x,
    origin.y,
  )
  draw()
  @pen.restore()
}

// The same, but facing the camera.
pub fn Brush.facing(self, place: Place, draw: fn()) {
  origin = @lens.pixel(place)
  scale = @lens.scale_at(place) / 100.0
  @pen.save()
  @pen.transform(scale, 0, 0, scale, origin.x, origin.y)
  draw()
  @pen.restore()
}

// The rest are flat, for use inside those three.

pub fn Brush.oval(self, x: F64, y: F64, across: F64, down: F64, style: Str) {
  @pen.begin_path()
  @pen.ellipse(x, y, across, down, 0, 0, tau)
  @pen.fill_style = style
  @pen.fill()
}

pub fn Brush.ring(self, radius: F64, style: Str, width: F64) {
  @pen.begin_path()
  @pen.arc(0, 0, radius, 0, tau)
  @pen.stroke_style = style
  @pen.line_width = width
  @pen.stroke()
}

pub fn Brush.fill_path(self, path: Str, style: Str) {
  @pen.fill_style = style
  @pen.fill(Path2D(path), :nonzero)
}

pub fn Brush.stroke_path(self, path: Str, style: Str, width: F64, scale: F64 = 1.0) {
  @pen.save()
  @pen.scale(scale, scale)
  @pen.stroke_style = style
  @pen.line_width = width
  @pen.stroke(Path2D(path))
  @pen.restore()
}

pub fn Brush.write(self, text: Str, size: Int, style: Str) {
  @pen.font = "bold {size}px system-ui, sans-serif"
  @pen.text_align = :center
  @pen.text_baseline = :middle
  @pen.fill_style = style
  @pen.fill_text(text, 0, 0)
}

pub fn Brush.glow(self, radius: F64, color: Color, strength: F64) {
  light = @pen.create_radial_gradient(0, 0, 0, 0, 0, radius)
  light.add_color_stop(0, color.css(alpha: strength))
  light.add_color_stop(0.4, color.css(alpha: strength * 0.35))
  light.add_color_stop(1, color.css(alpha: 0.0))
  @pen.fill_style = light
  @pen.fill_rect(-radius, -radius, 2.0 * radius, 2.0 * radius)
}
