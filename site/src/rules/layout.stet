// What a builder has put on a floor. Each tile has one cell, so it holds one thing, and two layouts
// are equal whatever order their pieces were placed in.
import json { Json }
import ./floor { Floor }
import ./grid { Tile, pivot }
import ./link
import ./room { Room }
import ./stone { Stone, Symbol, nowhere }

pub type Cell = bare | post | explorer | stone(Symbol) | carving(Symbol)

// The radius of a floor that's 5, 7 or 9 wide.
pub type LayoutRadius = Int where 2 <= it <= 4
pub type LayoutThreshold = Int where 2 <= it <= 20

// The cells are those of the widest floor, in rows from the north, each from the west.
pub const cell_count = 81

pub type Layout {
  pub readonly radius: LayoutRadius,
  pub threshold: LayoutThreshold,
  pub readonly cells: List<Cell>,
}
  claim is_laid_out(@radius, @cells)

pub Layout is Json

pub Layout is StandIn {
  fn stand_in(self) -> Text { link.code_of(self) }

  fn from_stand_in(take code: Text) -> Layout? { link.layout_in(code) }
}

// Nothing is off the floor, the explorer is on it, and only posts come more than once.
pub spec fn is_laid_out(radius: Int, cells: [Cell]) -> Bool {
  cells.size == 81
    and cells.has(:explorer)
    and lies_within(radius, cells)
    and every later in 0..cells.size {
      every earlier in 0..later {
        cells[earlier] != cells[later] or not cells[later].is_unique()
      }
    }
}

fn Cell.is_unique(self) -> Bool { self is not :bare | :post }

fn lies_within(radius: Int, cells: [Cell]) -> Bool {
  every index, cell in cells { cell is :bare or is_within(radius, tile_of(index)) }
}

fn is_within(radius: Int, tile: Tile) -> Bool { max(tile.east.abs(), tile.north.abs()) <= radius }

fn tile_of(index: Int) -> Tile { Tile { east: index % 9 - 4, north: 4 - index / 9 } }

fn index_of(tile: Tile) -> Int { 9 * (4 - tile.north) + tile.east + 4 }

// An empty floor, with the explorer on the pivot.
pub fn Layout.new() -> Layout {
  var cells = List.filled(cell_count, Cell.bare)
  cells[index_of(pivot)] = :explorer
  Layout { radius: 2, threshold: 5, cells }
}

// It's none if these cells aren't a layout's.
pub fn Layout.of(
  radius: LayoutRadius,
  threshold: LayoutThreshold,
  take cells: List<Cell>,
) -> Layout? {
  claim (result is not none) == is_laid_out(radius, cells)
  claim if result is some(it) {
    it.radius == radius and it.threshold == threshold and it.cells == cells
  }

  if cells.size != cell_count or not cells.has(:explorer) { return none }
  if not lies_within(radius, cells) { return none }
  for later, cell in cells {
    if cell.is_unique() and cells[..later].has(cell) { return none }
  }

  Layout { radius, threshold, cells }
}

// It's none for a room that no builder could make, such as one with a stone on a carving.
pub fn Layout.copy_of(room: Room) -> Layout? {
  var layout = Layout()
  layout.threshold = try LayoutThreshold.of(room.floor.threshold)
  if not layout.resize(try LayoutRadius.of(room.floor.radius)) { return none }

  var pieces: List<(Tile, Cell)> = [(room.explorer, :explorer)]
  for tile in room.floor.posts { pieces.push((tile, :post)) }
  for stone in room.stones {
    pieces.extend([(stone.tile, :stone(stone.symbol)), (stone.carving, :carving(stone.symbol))])
  }

  for (tile, cell) in pieces {
    if layout.at(tile) != cell and not layout.place(tile, cell) { return none }
  }

  layout
}

// It's none for a tile that's off the floor.
pub fn Layout.at(self, tile: Tile) -> Cell? {
  if is_within(@radius, tile) { @cells[index_of(tile)] } else { none }
}

pub fn Layout.find(self, cell: Cell) -> Tile? { @cells.find(cell).map(tile_of) }

// Returns false unless the tile is bare. Anything but a post leaves the tile that it was on.
pub fn Layout.place(edit self, tile: Tile, cell: Cell) -> ignorable Bool {
  claim result == ((old self).at(tile) == Cell.bare)
  claim if result { @at(tile) == cell } else { identical(self, old self) }
  claim @radius == old @radius and @threshold == old @threshold
  claim every other: Tile {
    other == tile
      or @at(other) == (old self).at(other)
      or (cell != :post and (old self).at(other) == cell and @at(other) == Cell.bare)
  }

  if @at(tile) != Cell.bare { return false }
  if cell.is_unique() and @cells.find(cell) is some(index) { @cells[index] = :bare }
  @cells[index_of(tile)] = cell
  true
}

// Returns false if there's nothing there, or only the explorer, who has to start somewhere.
pub fn Layout.remove(edit self, tile: Tile) -> ignorable Bool {
  claim result == ((old self).at(tile) is some(:post | :stone(_) | :carving(_)))
  claim if result { @at(tile) == Cell.bare } else { identical(self, old self) }
  claim @radius == old @radius and @threshold == old @threshold
  claim every other: Tile { other == tile or @at(other) == (old self).at(other) }

  if @at(tile) is none | some(:bare | :explorer) { return false }
  @cells[index_of(tile)] = :bare
  true
}

// Returns false unless there's something to move, and a bare tile to move it to.
pub fn Layout.move(edit self, from: Tile, to: Tile) -> ignorable Bool {
  spec was = old self
  claim result == (was.at(from) is some(cell) and cell != :bare and was.at(to) == Cell.bare)
  claim if result {
    @at(to) == was.at(from) and @at(from) == Cell.bare
  } else {
    identical(self, was)
  }

  claim every other: Tile { other == from or other == to or @at(other) == was.at(other) }

  cell = copy @at(from) else return false
  if cell is :bare or not @place(to, cell) { return false }
  @remove(from)
  true
}

// Returns false if something would be left outside. Nothing moves.
pub fn Layout.resize(edit self, radius: LayoutRadius) -> Bool {
  claim result == lies_within(radius, @cells)
  claim identical(self, Layout { ..old self, radius: if result { radius } else { old @radius } })

  if not lies_within(radius, @cells) { return false }
  @radius = radius
  true
}

// The room that play would start from. It leaves out a carving that has no stone.
pub fn Layout.room(self) -> Room {
  var floor = Floor { radius: @radius, threshold: @threshold, posts: [] }
  floor.posts = floor.tiles().filter(tile => @at(tile) == Cell.post)
  stones = Symbol.all.filter_map(symbol => Stone {
    symbol,
    tile: try @find(:stone(symbol)),
    carving: @find(:carving(symbol)) else nowhere,
  })

  explorer = @find(:explorer) else panic("a layout has an explorer")
  Room.of(floor, explorer, stones) else panic("a layout has one thing to a tile")
}
