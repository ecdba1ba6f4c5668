// Draws the floor itself: its tiles, its rim and what's carved in them.
import browser
import math { tau }
import ../rules/grid { Heading, Tile, pivot }
import ../rules/room { Room }
import ../rules/stone { Symbol }
import ./brush { Brush }
import ./color { brass, clay, color_of, daylight, ember, noise, outline_of, sandstone, shadow }
import ./lens { Place, across, center_of, rim_width, toward }

// How far the point that the floor rests on is below its top, in the chamber's units.
pub const point_depth = 1.9

pub fn draw(brush: Brush, room: Room) {
  half = F64(room.floor.radius) + 0.5
  draw_body(brush, half + rim_width)
  brush.fill(Place {}.square(half + 0.03), (sandstone * 0.3).css())
  for tile in room.floor.tiles() { draw_tile(brush, tile, slopes_from(room, tile)) }
  draw_threshold(brush, room)
  draw_pivot(brush)

  slopes = slopes_from(room, room.explorer)
  for heading in Heading.all { draw_rim(brush, half, heading, slopes.has(heading)) }
}

fn slopes_from(room: Room, tile: Tile) -> List<Heading> {
  room.lean_from(tile).slopes(room.floor.threshold)
}

// The underside tapers to a point.
fn draw_body(brush: Brush, half: F64) {
  point = Place { up: -point_depth / brush.lens.unit }
  underside = Place { up: -0.45 / brush.lens.unit }
  brush.solid(point.square(0.04), underside.square(half - 0.25), sandstone * 0.42)
  brush.solid(underside.square(half), Place {}.square(half), sandstone * 0.62)
}

// A tile that would tip the floor is darker, and has an arrow for each way that it would tip.
fn draw_tile(brush: Brush, tile: Tile, slopes: [Heading]) {
  center = center_of(tile)
  grain = noise(tile.east, tile.north)
  color = (if slopes.is_empty() { sandstone * 1.08 } else { clay }) * (0.92 + 0.07 * grain)
  brush.fill(center.square(0.48), (color * 0.8).css())
  brush.fill((center + Place { north: 0.015 }).rectangle(0.465, 0.455), color.css())
  if grain > 0.7 {
    brush.lying(center, () => {
      brush.pen.rotate(F64(tile.east + 2 * tile.north) * 1.5708)
      brush.stroke_path("M-45-22L-33-17L-28-25L-17-21M-33-17L-30-8", shadow.css(alpha: 0.2), 1.4)
    })
  }

  for slope in slopes {
    brush.lying(center + toward(slope) * 0.27, () => {
      brush.pen.rotate(F64(Int(slope)) * tau / 4.0)
      brush.stroke_path("M-11 5L0-5L11 5", (clay * 0.66).css(), 4.5)
    })
  }
}

// A line goes round the tiles where the explorer can stand without tipping the floor.
fn draw_threshold(brush: Brush, room: Room) {
  for tile in room.floor.tiles() {
    if not slopes_from(room, tile).is_empty() { continue }
    for heading in Heading.all {
      if slopes_from(room, tile.next(heading)).is_empty() { continue }
      middle = center_of(tile) + toward(heading) * 0.5
      along = across(heading) * 0.5
      brush.line([middle - along, middle + along], ember.css(), 0.06)
    }
  }
}

fn draw_pivot(brush: Brush) {
  brush.lying(center_of(pivot), () => {
    brush.oval(0.0, 0.0, 36.0, 36.0, shadow.css(alpha: 0.35))
    brush.ring(36.0, (brass * 0.8).css(), 4.0)
    brush.fill_path("M0-32L7-7L32 0L7 7L0 32L-7 7L-32 0L-7-7Z", brass.css())
    brush.oval(0.0, 0.0, 4.0, 4.0, shadow.css())
  })
}

pub fn draw_carving(brush: Brush, symbol: Symbol, tile: Tile) {
  center = center_of(tile)
  color = color_of(symbol)
  brush.fill(center.square(0.4), shadow.css())
  brush.fill((center - Place { north: 0.04 }).rectangle(0.38, 0.35), shadow.mixed(color, 0.2).css())
  brush.outline(center.square(0.4), color.css(), 0.03)
  brush.lying(center, () => brush.stroke_path(outline_of(symbol), color.css(), 2.0, scale: 2.5))
}

// Each side of the rim has its compass letter, and lights up while the floor is tipped that way.
fn draw_rim(brush: Brush, half: F64, heading: Heading, is_downhill: Bool) {
  sideways = across(heading)
  middle = toward(heading) * (half + 0.015 + rim_width / 2.0)
  color = if is_downhill { ember } else { sandstone * 0.42 }
  for side in [-1.0, 1.0] {
    brush.line(
      [middle + sideways * (side * 0.35), middle + sideways * (side * half)],
      color.css(),
      0.07,
    )
  }

  letter = heading.name.first_bytes(1).upper_ascii()
  brush.lying(middle, () => {
    if is_downhill { brush.glow(70.0, ember, 0.8) }
    brush.write(letter, 27, (if is_downhill { daylight } else { sandstone * 1.1 }).css())
  })
}
