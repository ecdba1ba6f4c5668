// A slow, plain game that's written from the rules in README.md, to compare the real one with. It
// reads a Room's fields, but mustn't call the rules' code, or one slip would change both.
import random
import ./floor { Floor, Radius }
import ./grid { Heading, Tile }
import ./room { Room }
import ./stone { Stone, Symbol }

pub data Block { weight: Int, at: (Int, Int), home: (Int, Int) }

pub data World {
  radius: Int,
  threshold: Int,
  posts: List<(Int, Int)>,
  explorer: (Int, Int),
  blocks: List<Block>,
}

table weight_of(symbol: Symbol) -> Int {
  :leaf or :moon => 1
  :sun or :eye   => 2
  :peak          => 3
}

table way_of(heading: Heading) -> (Int, Int) {
  :north => (0, 1)
  :east  => (1, 0)
  :south => (0, -1)
  :west  => (-1, 0)
}

fn pair(tile: Tile) -> (Int, Int) { (tile.east, tile.north) }

fn plus(a: (Int, Int), b: (Int, Int)) -> (Int, Int) { (a.0 + b.0, a.1 + b.1) }

pub fn world_of(room: Room) -> World {
  World {
    radius: room.floor.radius,
    threshold: room.floor.threshold,
    posts: room.floor.posts.map(pair),
    explorer: pair(room.explorer),
    blocks: room.stones.map(it => Block {
      weight: weight_of(it.symbol),
      at: pair(it.tile),
      home: pair(it.carving),
    }),
  }
}

pub fn World.sums(self) -> (Int, Int) {
  east = 5 * @explorer.0 + @blocks.sum(it => it.weight * it.at.0)
  north = 5 * @explorer.1 + @blocks.sum(it => it.weight * it.at.1)
  (east, north)
}

pub fn World.is_won(self) -> Bool {
  (east, north) = @sums()
  @blocks.all(it => it.at == it.home) and east.abs() <= 2 and north.abs() <= 2
}

fn World.is_wall(self, at: (Int, Int)) -> Bool {
  at.0.abs() > @radius or at.1.abs() > @radius or @posts.has(at)
}

// A block goes if the tile ahead is empty, or if the block that's there goes too.
fn World.goes(self, block: Block, way: (Int, Int)) -> Bool {
  ahead = plus(block.at, way)
  if block.at == block.home or @is_wall(ahead) or ahead == @explorer { return false }
  other = @blocks.first_where(it => it.at == ahead) else return true
  @goes(other, way)
}

// The world once its blocks have slid one tile, or none if it's at rest.
fn World.slid(self) -> World? {
  (east, north) = @sums()

  // The sort is stable, so east or west wins a tie.
  slopes = [(east, (1, 0)), (-east, (-1, 0)), (north, (0, 1)), (-north, (0, -1))]
  for (sum, way) in slopes.sorted_by(slope => -slope.0) {
    if sum > @threshold and @blocks.any(it => @goes(it, way)) {
      blocks =
        @blocks.map(it => if @goes(it, way) { Block { ..it, at: plus(it.at, way) } } else { it })
      return World { ..self, blocks }
    }
  }

  none
}

// The world after a step, and after each tile of sliding. It's empty if the step is blocked.
pub fn World.moments(self, heading: Heading) -> List<World> {
  explorer = plus(@explorer, way_of(heading))
  if @is_wall(explorer) or @blocks.any(it => it.at == explorer) { return [] }
  var moments: List<World> = [World { ..self, explorer }]
  while moments[moments.size - 1].slid() is some(next) { moments.push(next) }
  moments
}

// Widens the set of worlds that can be reached by a step at a time, until it has one that's won.
pub fn World.fewest_steps(self) -> Int? {
  var reached = Set.of([self]), newest: List<World> = [self], steps = 0
  while not newest.any(world => world.is_won()) {
    var further = List<World>()
    for world in newest {
      for heading in Heading.all {
        if world.moments(heading).last() is some(next) and reached.add(next) { further.push(next) }
      }
    }

    if further.is_empty() { return none }
    newest = further
    steps += 1
  }

  steps
}

// Every world at rest that play can reach from this one, which ends when the door opens.
pub fn World.all_positions(self) -> Set<World> {
  var reached = Set.of([self]), waiting: List<World> = [self]
  while waiting.pop() is some(world) {
    if world.is_won() { continue }
    for heading in Heading.all {
      if world.moments(heading).last() is some(next) and reached.add(next) { waiting.push(next) }
    }
  }

  reached
}

// A room of any shape, which may be crowded or tipped, or have two carvings on one tile.
pub fn random_room(seed: Int, most_radius: Radius, most_stones: Int) -> Room {
  var rng = random.new(seed)
  var floor = Floor { radius: rng.between(1, most_radius), threshold: rng.between(2, 8), posts: [] }
  tiles = rng.sample(floor.tiles(), 12)
  symbols = rng.sample(Symbol.all, rng.between(1, most_stones))
  stones = List.filled_by(symbols.size, at => Stone {
    symbol: symbols[at],
    tile: tiles[at + 1],
    carving: tiles[rng.below(tiles.size)],
  })

  floor.posts.extend(tiles[6..rng.between(6, tiles.size)])
  Room.of(floor, tiles[0], stones) else panic("two things share a tile")
}
