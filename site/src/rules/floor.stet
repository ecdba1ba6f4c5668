// The parts of a chamber that never change.
import ./balance { Threshold }
import ./grid { Tile }

// How many tiles there are between the pivot's tile and the rim.
pub type Radius = Int where 1 <= it <= 4

// The posts are part of the floor, which hangs level when nothing else is on it.
pub data Floor { radius: Radius, threshold: Threshold, posts: List<Tile> }

pub fn Floor.has(self, tile: Tile) -> Bool {
  -@radius <= tile.east <= @radius and -@radius <= tile.north <= @radius
}

// Whether a stone or the explorer could be on this tile.
pub fn Floor.is_open(self, tile: Tile) -> Bool {
  claim result
    == (max(tile.east.abs(), tile.north.abs()) <= @radius and every post in @posts { post != tile })

  @has(tile) and not @posts.has(tile)
}

// Every tile, in rows from the north, each from the west.
pub fn Floor.tiles(self) -> List<Tile> {
  var tiles = List<Tile>()
  for north in reverse -@radius..=@radius {
    for east in -@radius..=@radius { tiles.push(Tile { east, north }) }
  }

  tiles
}
