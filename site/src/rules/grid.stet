// The floor's tiles, and the four ways to move across them.
import json { Json }

// The pivot is under the tile at (0, 0), so a tile's coordinates are its distances from the pivot.
pub data Tile { east: Int, north: Int }

pub const pivot = Tile { east: 0, north: 0 }

pub table Heading | eastward: Int | northward: Int {
  north           | 0             | 1
  east            | 1             | 0
  south           | 0             | -1
  west            | -1            | 0
}

pub Heading is Json

pub fn Tile.next(self, heading: Heading) -> Tile {
  claim (result.east - @east, result.north - @north) == match heading {
    :north => (0, 1)
    :east => (1, 0)
    :south => (0, -1)
    :west => (-1, 0)
  }

  Tile { east: @east + heading.eastward, north: @north + heading.northward }
}

// How many tiles past the pivot this is, for someone who faces that way.
pub fn Tile.along(self, heading: Heading) -> Int {
  match heading {
    :north => @north
    :east => @east
    :south => -@north
    :west => -@east
  }
}

// How many steps apart two tiles are, if nothing is in the way.
pub fn Tile.steps_to(self, other: Tile) -> Int {
  (@east - other.east).abs() + (@north - other.north).abs()
}
