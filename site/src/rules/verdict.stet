// Judges whether a layout makes a chamber.
import ./balance { Lean }
import ./grid { Heading, Tile }
import ./layout { Cell, Layout }
import ./room { Room }
import ./solver
import ./step
import ./stone { Symbol }
import ./survey { is_playable }
import ./way { is_fewest, is_lost }

pub const most_positions = 50_000

// The tiles that a stone can rest on or slide over, in rows from the north.
pub data Range { symbol: Symbol, tiles: List<Tile> }

// Why a door can't be opened. `stranded` has each stone that can never lock.
pub type Obstacle = stranded(List<Range>) | never_all_locked | never_level

spec fn Obstacle.is_true_of(self, start: Room) -> Bool {
  can_each_lock = every index in 0..start.stones.size { can_lock(start, index) }
  can_all_lock = any room: Room { is_playable(start, room) and room.is_all_locked() }
  match self {
    :stranded(ranges) => not can_each_lock and every symbol: Symbol {
      (any range in ranges { range.symbol == symbol }) == any index, stone in start.stones {
        stone.symbol == symbol and not can_lock(start, index)
      }
    }
    :never_all_locked => can_each_lock and not can_all_lock
    :never_level => can_all_lock
  }
}

spec fn can_lock(start: Room, index: Int) -> Bool {
  any room: Room {
    is_playable(start, room) and room.stones.get(index) is some(it) and it.is_locked()
  }
}

// `lone` has each stone or carving that lacks its partner.
pub type Verdict =
  | unfinished(has_stone: Bool, lone: List<Cell>)
  | tipping(Lean)
  | intricate
  | impossible(Obstacle)
  | ready(par: Int)

pub fn judge(layout: Layout) -> Verdict {
  spec room = layout.room()
  claim (result is :unfinished(_, _)) == not is_finished(layout)
  claim (result is :tipping(_))
    == (is_finished(layout) and not room.lean().is_within(layout.threshold))
  claim if result is :intricate { survey.has_more_positions(room, 50_000) }
  claim if result is :impossible(_) | :ready(_) { survey.has_few_positions(room, 50_000) }
  claim if result is :impossible(why) { is_lost(room) and why.is_true_of(room) }
  claim if result is :ready(par) { is_fewest(room, par) }

  has_stone = Symbol.all.any(symbol => layout.cells.has(:stone(symbol)))
  lone = Symbol.all.filter_map(symbol => lone_piece(layout, symbol))
  if not has_stone or not lone.is_empty() { return :unfinished(has_stone, lone) }

  start = layout.room()
  if not start.lean().is_within(layout.threshold) { return :tipping(start.lean()) }
  rooms = survey.reachable(start, most_positions) else return :intricate
  steps = solver.solve(start) else return :impossible(obstacle(start, rooms))
  :ready(steps.size)
}

spec fn is_finished(layout: Layout) -> Bool {
  (any symbol: Symbol { layout.cells.has(:stone(symbol)) }) and every symbol: Symbol {
    layout.cells.has(:stone(symbol)) == layout.cells.has(:carving(symbol))
  }
}

fn lone_piece(layout: Layout, symbol: Symbol) -> Cell? {
  (stone, carving) = (Cell.stone(symbol), Cell.carving(symbol))
  if layout.cells.has(stone) == layout.cells.has(carving) { return none }
  if layout.cells.has(stone) { stone } else { carving }
}

// `rooms` is all that play can reach, and none of them has an open door.
fn obstacle(start: Room, rooms: [Room]) -> Obstacle {
  proved require survey.is_survey(start, rooms)
  claim result.is_true_of(start)

  touched = touched_tiles(start, rooms)
  var ranges = List<Range>()
  for index, stone in start.stones {
    invariant ranges.is_empty() == every at in 0..index { can_lock(start, at) }

    if rooms.any(room => room.stones[index].is_locked()) { continue }
    tiles = start.floor.tiles().filter(tile => touched[index].has(tile))
    ranges.push(Range { symbol: stone.symbol, tiles })
  }

  if not ranges.is_empty() { return :stranded(ranges) }
  if rooms.any(room => room.is_all_locked()) { :never_level } else { :never_all_locked }
}

// For each stone, every tile that it's on at any moment of any step.
fn touched_tiles(start: Room, rooms: [Room]) -> List<Set<Tile>> {
  var touched = start.stones.map(stone => Set.of([stone.tile]))
  for room in rooms {
    for heading in Heading.all {
      for moment in step.play(room, heading) {
        for index, stone in moment.stones { touched[index].add(stone.tile) }
      }
    }
  }

  touched
}
