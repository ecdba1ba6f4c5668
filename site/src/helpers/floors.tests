// Floors for any test to use, whether of the rules or of the page.
import crc
import random
import ../rules/built { Built }
import ../rules/grid { Tile, pivot }
import ../rules/layout { Layout, LayoutRadius, LayoutThreshold }
import ../rules/link { Design, Name }
import ../rules/room { Room }
import ../rules/stone { Symbol }
import ../rules/temple { chambers }

pub fn tile(east: Int, north: Int) -> Tile { Tile { east, north } }

pub fn layout_of(room: Room) -> Layout { Layout.copy_of(room) else panic("it can't be built") }

// The First Step's floor. Its par is 4, by east, east, west, west.
pub fn moon_floor() -> Layout { layout_of(chambers[0].start) }

pub fn moon_floor_at(threshold: LayoutThreshold) -> Layout {
  var layout = moon_floor()
  layout.threshold = threshold
  layout
}

// The moon floor with a post at 1 east, whose par is 6.
pub fn posted_floor() -> Layout {
  var layout = moon_floor()
  layout.place(tile(1, 0), :post)
  layout
}

// Up to `most_stones` stones with their carvings, and a few posts.
pub fn random_layout(seed: Int, most_radius: LayoutRadius, most_stones: Int) -> Layout {
  var rng = random.new(seed), layout = Layout()
  _ = layout.resize(rng.between(2, most_radius))
  layout.threshold = rng.between(2, 9)
  var tiles = rng.sample(layout.room().floor.tiles().filter(it => it != pivot), 16)
  for symbol in rng.sample(Symbol.all, rng.between(1, most_stones)) {
    layout.place(tiles.remove(0), :stone(symbol))
    layout.place(tiles.remove(0), :carving(symbol))
  }

  for post in tiles[..rng.below(5)] { layout.place(post, :post) }
  if rng.below(4) == 0 { layout.place(tiles[5], :explorer) }
  layout
}

pub fn ready(layout: Layout) -> Built { Built.of(layout) else panic("it isn't ready") }

pub fn design_of(name: Str, layout: Layout) -> Design {
  Design { name: Name.of(name) else panic("it isn't a name"), layout }
}

// What would be saved for this chamber, whether or not that's its par.
pub fn saved_line(name: Name, layout: Layout, par: Int) -> Text {
  entry = "{par} {link.write(Design { name, layout })}"
  "{entry} {crc.crc32(0, entry)}"
}
