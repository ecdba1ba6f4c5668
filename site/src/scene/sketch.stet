// Draws a draft as the game would, but level and still.
import ../rules/grid { Tile }
import ../rules/layout { Layout }
import ../rules/stone { Symbol }
import ../rules/verdict { Range }
import ./brush { Brush }
import ./color { Color, color_of, daylight, jade, shadow }
import ./door
import ./hall
import ./lens { Lens, Place, Tilt, center_of }
import ./picture
import ./playback { Playback }
import ./slab

// `held` is where something has been picked up.
pub data Sketch { layout: Layout, cursor: Tile, held: Tile?, ranges: List<Range> }

// From this high up, the top of a stone or a post is over its own tile, so a tap on it means it. A
// short canvas leaves out the door, to make the tiles large enough for a finger.
pub fn lens_for(width: F64, height: F64) -> Lens {
  Lens { width, height, pitch: 1.2, shows_door: height >= 520.0 }
}

pub fn Sketch.draw(self, chamber: Brush) {
  playback = Playback(@layout.room())
  on_floor = Brush { ..chamber, lens: chamber.lens.on(playback.room.floor, Tilt {}) }
  hall.draw(chamber)
  door.draw(chamber, playback, 0.0)
  slab.draw(on_floor, playback.room)
  for symbol in Symbol.all {
    if @layout.find(:carving(symbol)) is some(tile) { slab.draw_carving(on_floor, symbol, tile) }
  }

  // The explorer is drawn upright, and so has to stand forward to be over the same tile.
  feet = playback.explorer_place() + Place { north: -0.38 }
  picture.draw_figures(on_floor, playback, none, feet)
  for range in @ranges { draw_range(on_floor, range) }
  draw_frame(on_floor, @cursor, daylight)
  if @held is some(tile) { draw_frame(on_floor, tile, jade) }
}

// Each symbol's dot has its own part of a tile, since several stones may be able to get there.
pub table dot_offset(symbol: Symbol) -> Place {
  :leaf => Place { east: -0.28, north: 0.28 }
  :moon => Place { east: 0.28, north: 0.28 }
  :sun  => Place {}
  :eye  => Place { east: -0.28, north: -0.28 }
  :peak => Place { east: 0.28, north: -0.28 }
}

fn draw_range(brush: Brush, range: Range) {
  for tile in range.tiles {
    brush.facing(center_of(tile) + dot_offset(range.symbol), () => {
      brush.oval(0.0, 0.0, 19.0, 19.0, shadow.css())
      brush.oval(0.0, 0.0, 14.0, 14.0, color_of(range.symbol).css())
      brush.ring(14.0, daylight.css(), 3.0)
    })
  }
}

fn draw_frame(brush: Brush, tile: Tile, color: Color) {
  brush.outline(center_of(tile).square(0.5), shadow.css(alpha: 0.6), 0.12)
  brush.outline(center_of(tile).square(0.5), color.css(), 0.07)
}
