// Draws a draft as the game would, but level and still.
import ../rules/grid { Tile }
import ../rules/layout { Layout }
import ../rules/stone { Symbol }
import ./brush { Brush }
import ./color { Color, daylight, jade, shadow }
import ./door
import ./hall
import ./lens { Lens, Tilt, center_of }
import ./picture
import ./playback { Playback }
import ./slab

// `held` is where something has been picked up.
pub data Sketch { layout: Layout, cursor: Tile, held: Tile? }

// From this high up, the top of a stone or a post is over its own tile, so a tap on it means it. A
// short canvas leaves out the door, to make the tiles large enough for a finger.
pub fn lens_for(width: F64, height: F64) -> Lens {
  Lens { width, height, pitch: 1.2, shows_door: height >= 520.0 }
}

pub fn Sketch.draw(self, chamber: Brush) {
  playback = Playback(@layout.room())
  on_floor = Brush { ..chamber, lens: chamber.lens.on(playback.room.floor, Tilt {}) }
  hall.draw(chamber)
  door.draw(chamber, playback, 0.0)
  slab.draw(on_floor, playback.room)
  for symbol in Symbol.all {
    if @layout.find(:carving(symbol)) is some(tile) { slab.draw_carving(on_floor, symbol, tile) }
  }

  picture.draw_figures(on_floor, playback, none)
  draw_frame(on_floor, @cursor, daylight)
  if @held is some(tile) { draw_frame(on_floor, tile, jade) }
}

fn draw_frame(brush: Brush, tile: Tile, color: Color) {
  brush.outline(center_of(tile).square(0.5), shadow.css(alpha: 0.6), 0.12)
  brush.outline(center_of(tile).square(0.5), color.css(), 0.07)
}
