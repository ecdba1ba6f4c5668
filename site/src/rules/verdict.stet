// Judges whether a layout makes a chamber.
import ./balance { Lean }
import ./grid { Heading, Tile }
import ./layout { Cell, Layout }
import ./room { Room }
import ./solver
import ./step
import ./stone { Symbol }
import ./survey
import ./way { is_fewest, is_lost }

pub const most_positions = 50_000

// The tiles that a stone can rest on or slide over, in rows from the north.
pub data Range { symbol: Symbol, tiles: List<Tile> }

// Why a door can't be opened. `stranded` has each stone that can never lock.
pub type Obstacle = stranded(List<Range>) | never_all_locked | never_level

// `lone` has each stone or carving that lacks its partner.
pub type Verdict =
  | unfinished(has_stone: Bool, lone: List<Cell>)
  | tipping(Lean)
  | intricate
  | impossible(Obstacle)
  | ready(par: Int)

pub fn judge(layout: Layout) -> Verdict {
  claim if result is :ready(par) { is_fewest(layout.room(), par) }
  claim if result is :impossible(_) { is_lost(layout.room()) }

  has_stone = Symbol.all.any(symbol => layout.cells.has(:stone(symbol)))
  lone = Symbol.all.filter_map(symbol => lone_piece(layout, symbol))
  if not has_stone or not lone.is_empty() { return :unfinished(has_stone, lone) }

  start = layout.room()
  if not start.lean().is_within(layout.threshold) { return :tipping(start.lean()) }
  rooms = survey.reachable(start, most_positions) else return :intricate
  steps = solver.solve(start) else return :impossible(obstacle(start, rooms))
  :ready(steps.size)
}

fn lone_piece(layout: Layout, symbol: Symbol) -> Cell? {
  (stone, carving) = (Cell.stone(symbol), Cell.carving(symbol))
  if layout.cells.has(stone) == layout.cells.has(carving) { return none }
  if layout.cells.has(stone) { stone } else { carving }
}

// `rooms` is all that play can reach, and none of them has an open door.
fn obstacle(start: Room, rooms: [Room]) -> Obstacle {
  var ranges = List<Range>()
  for index, tiles in touched_tiles(start, rooms) {
    if rooms.any(room => room.stones[index].is_locked()) { continue }
    symbol = start.stones[index].symbol
    ranges.push(Range { symbol, tiles: start.floor.tiles().filter(tile => tiles.has(tile)) })
  }

  if not ranges.is_empty() { return :stranded(ranges) }
  if rooms.any(room => room.is_all_locked()) { :never_level } else { :never_all_locked }
}

// For each stone, every tile that it's on at any moment of any step.
fn touched_tiles(start: Room, rooms: [Room]) -> List<Set<Tile>> {
  var touched = start.stones.map(stone => Set.of([stone.tile]))
  for room in rooms {
    for heading in Heading.all {
      for moment in step.play(room, heading) {
        for index, stone in moment.stones { touched[index].add(stone.tile) }
      }
    }
  }

  touched
}
