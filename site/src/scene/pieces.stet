// Draws the stones and the posts.
import ../rules/stone { Symbol }
import ./brush { Brush }
import ./color { basalt, brass, color_of, daylight, outline_of, shadow }
import ./lens { Place }

// A heavier stone is taller, and has its weight on its face. A locked one sinks, and lights up.
pub fn draw_stone(brush: Brush, symbol: Symbol, place: Place, is_locked: Bool) {
  color = color_of(symbol)
  height = 0.3 + 0.11 * F64(symbol.weight) - (if is_locked { 0.08 } else { 0.0 })
  shoulder = place.raised(height - 0.05)
  top = place.raised(height)
  body = if is_locked { color * 0.62 } else { color }

  draw_shadow(brush, place, 0.42)
  brush.solid(place.square(0.39), shoulder.square(0.39), body)
  brush.solid(shoulder.square(0.39), top.square(0.34), body * 1.3)
  brush.fill(top.square(0.34), body.css())
  if is_locked { draw_clamps(brush, place, height) }

  brush.lying(top, () => {
    if is_locked { brush.glow(62.0, color * 1.4, 0.9) }
    ink = if is_locked { daylight } else { color * 0.26 }
    brush.stroke_path(outline_of(symbol), ink.css(), 2.2, scale: 2.3)
  })

  face = place + Place { north: -0.39, up: (height - 0.07) / 2.0 }
  brush.facing(face, () => brush.write("{symbol.weight}", 20, daylight.css()))
}

fn draw_clamps(brush: Brush, place: Place, height: F64) {
  brush.outline(place.raised(height).square(0.35), brass.css(), 0.045)
  for east in [-0.33, 0.33] {
    foot = place + Place { east, north: -0.39 }
    brush.line([foot, foot.raised(height - 0.05)], (brass * 0.85).css(), 0.07)
  }
}

// A post is short, so that it never hides the tile behind it.
pub fn draw_post(brush: Brush, place: Place) {
  draw_shadow(brush, place, 0.38)
  brush.solid(place.square(0.36), place.raised(0.1).square(0.34), basalt)
  brush.solid(octagon(place.raised(0.1), 0.28), octagon(place.raised(0.5), 0.25), basalt * 1.15)
  brush.solid(octagon(place.raised(0.5), 0.31), octagon(place.raised(0.58), 0.31), basalt * 1.3)
  brush.lying(place.raised(0.58), () => brush.ring(16.0, (basalt * 0.85).css(), 4.0))
}

pub fn octagon(center: Place, radius: F64) -> List<Place> {
  List.filled_by(8, corner => {
    angle = (F64(corner) + 0.5) * 0.7854
    center + Place { east: angle.cos(), north: angle.sin() } * radius
  })
}

fn draw_shadow(brush: Brush, place: Place, half: F64) {
  brush.fill(
    (place + Place { east: 0.06, north: -0.01 }).square(half + 0.03),
    shadow.css(alpha: 0.3),
  )
}
