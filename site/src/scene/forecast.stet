// Draws a route before it's taken: the explorer's steps, and where each stone would end up.
import browser
import ../rules/route { Route }
import ../rules/stone { Symbol }
import ./brush { Brush }
import ./color { Color, color_of, daylight, outline_of, shadow }
import ./lens { Place, center_of }

pub fn draw_trails(brush: Brush, route: Route) {
  for index, stone in route.end().stones {
    if stone == route.moments[0].stones[index] { continue }
    draw_trail(
      brush,
      route.moments.map(room => center_of(room.stones[index].tile)),
      color_of(stone.symbol),
    )
  }

  draw_trail(brush, route.moments.map(room => center_of(room.explorer)), daylight)
  brush.lying(center_of(route.end().explorer), () => {
    brush.ring(24.0, shadow.css(alpha: 0.6), 10.0)
    brush.ring(24.0, daylight.css(), 6.0)
  })
}

// A token stands where a stone would stop.
pub fn draw_token(brush: Brush, symbol: Symbol, place: Place) {
  color = color_of(symbol)
  brush.facing(place, () => {
    brush.oval(0.0, 2.0, 30.0, 30.0, shadow.css(alpha: 0.5))
    brush.oval(0.0, 0.0, 25.0, 25.0, color.css())
    brush.ring(25.0, daylight.css(), 4.0)
    brush.stroke_path(outline_of(symbol), (color * 0.26).css(), 2.4, scale: 1.5)
  })
}

// A line of dots, with dark edges so that it shows on pale tiles too.
fn draw_trail(brush: Brush, places: [Place], color: Color) {
  brush.pen.set_line_dash([0.0, 0.22 * brush.lens.scale_at(places[0])])
  brush.line(places, shadow.css(alpha: 0.6), 0.14)
  brush.line(places, color.css(), 0.1)
  brush.pen.set_line_dash(List<F64>())
}
