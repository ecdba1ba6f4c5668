// Perspective, from places in the chamber to pixels on the canvas.
import ../rules/floor { Floor }
import ../rules/grid { Heading, Tile }

// A place in the chamber. The middle of the floor's top is at zero.
pub data Place { east: F64 = 0.0, north: F64 = 0.0, up: F64 = 0.0 }
pub Place is vector

pub data Pixel { x: F64, y: F64 }

// How far the floor drops for each unit to the east, and to the north.
pub data Tilt { east: F64 = 0.0, north: F64 = 0.0 }
pub Tilt is vector

// Every floor reaches this far from the pivot, so a floor with more tiles has smaller ones.
pub const floor_reach = 4.0

// The width of the border round the tiles, as a part of a tile.
pub const rim_width = 0.34

// How steeply the camera looks down during play, in radians.
pub const playing_pitch = 0.9

const camera_distance = 24.0

// The camera is south of the pivot. `unit` is the size of a tile, for a lens that's on the floor.
pub data Lens {
  width: F64,
  height: F64,
  pitch: F64 = playing_pitch,
  unit: F64 = 1.0,
  tilt: Tilt = Tilt {},
  shows_door: Bool = true,
}

// The same view, but of places that are measured in tiles and that tip with the floor.
pub fn Lens.on(self, floor: Floor, tilt: Tilt) -> Lens {
  Lens { ..self, unit: floor_reach / (F64(floor.radius) + 0.5 + rim_width), tilt }
}

pub fn center_of(tile: Tile) -> Place { Place { east: F64(tile.east), north: F64(tile.north) } }

pub fn toward(heading: Heading) -> Place {
  Place { east: F64(heading.eastward), north: F64(heading.northward) }
}

pub fn across(heading: Heading) -> Place {
  Place { east: F64(heading.northward), north: F64(heading.eastward) }
}

// The corners of a level square, counterclockwise as seen from above.
pub fn Place.square(self, half: F64) -> List<Place> { @rectangle(half, half) }

pub fn Place.rectangle(self, wide: F64, deep: F64) -> List<Place> {
  [(-wide, -deep), (wide, -deep), (wide, deep), (-wide, deep)].map(
    ((east, north)) => self + Place { east, north }
  )
}

pub fn Place.raised(self, by: F64) -> Place { Place { ..self, up: @up + by } }

// The tilts are small, so a shear is as good as a rotation.
fn Lens.in_chamber(self, place: Place) -> Place {
  drop = place.east * @tilt.east + place.north * @tilt.north
  sway = Place { east: place.up * @tilt.east, north: place.up * @tilt.north, up: -drop }
  (place + sway) * @unit
}

// Pixels to a unit of the chamber, at the pivot. Room for the door is room for the spire too.
fn Lens.zoom(self) -> F64 {
  if @shows_door { min(@width / 9.7, @height / 11.5) } else { min(@width / 8.8, @height / 8.1) }
}

fn Lens.scale_in_chamber(self, place: Place) -> F64 {
  depth = camera_distance + place.north * @pitch.cos() - place.up * @pitch.sin()
  @zoom() * camera_distance / depth
}

// How many pixels one unit takes up at this place.
pub fn Lens.scale_at(self, place: Place) -> F64 { @scale_in_chamber(@in_chamber(place)) * @unit }

pub fn Lens.pixel(self, place: Place) -> Pixel {
  point = @in_chamber(place)
  scale = @scale_in_chamber(point)
  rise = point.north * @pitch.sin() + point.up * @pitch.cos()
  middle = @height / 2.0 + (if @shows_door { 0.55 } else { -0.2 }) * @zoom()
  Pixel { x: @width / 2.0 + point.east * scale, y: middle - rise * scale }
}

// Whether someone who goes from `a` to `b` on the screen has `point` to their left.
pub fn is_left_of(point: Pixel, a: Pixel, b: Pixel) -> Bool {
  (b.x - a.x) * (point.y - a.y) <= (b.y - a.y) * (point.x - a.x)
}

// The camera begins beside the floor, where the point that it rests on can be seen, and then rises.
pub fn pitch_after(seconds: F64) -> F64 {
  share = ((seconds - 0.5) / 1.3).clamp(0.0, 1.0)
  playing_pitch - 0.78 * (1.0 - share * share * (3.0 - 2.0 * share))
}

// The tile that's drawn at this pixel, for a lens that's on the floor.
pub fn Lens.tile_at(self, floor: Floor, pixel: Pixel) -> Tile? {
  floor.tiles().first_where(tile => {
    corners = center_of(tile).square(0.5).map(corner => @pixel(corner))
    every index in 0..4 { is_left_of(pixel, corners[index], corners[(index + 1) % 4]) }
  })
}
