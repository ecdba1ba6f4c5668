// The carved stones.
import ./grid { Tile }

// A stone's symbol decides its weight, so that a player only has to learn each weight once.
pub table Symbol | label: Str | weight: Int {
  leaf           | "Leaf"     | 1
  moon           | "Moon"     | 1
  sun            | "Sun"      | 2
  eye            | "Eye"      | 2
  peak           | "Peak"     | 3
}

claim Symbol.leaf.weight == 1 and Symbol.moon.weight == 1
claim Symbol.sun.weight == 2 and Symbol.eye.weight == 2
claim Symbol.peak.weight == 3

// `carving` is the tile that has this stone's symbol carved in it.
pub data Stone { symbol: Symbol, tile: Tile, carving: Tile }

// A stone whose symbol isn't carved yet has this as its carving. It's off every floor.
pub const nowhere = Tile { east: 9, north: 9 }

// Being locked isn't stored, so a stone can't be on its symbol and loose, or locked anywhere else.
pub fn Stone.is_locked(self) -> Bool {
  claim result == (@tile.east == @carving.east and @tile.north == @carving.north)

  @tile == @carving
}
