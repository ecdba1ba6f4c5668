// Makes a new chamber for each day. It depends only on the date, so friends get the same one.
import random { Rng }
import time { Date }
import ./floor { Floor }
import ./grid { Heading, Tile, pivot }
import ./room { Room }
import ./solver
import ./step
import ./stone { Stone, Symbol, nowhere }
import ./temple { Chamber }
import ./way { is_fewest }

pub const least_par = 14
const most_par = 30

pub fn key_on(date: Date) -> Text { "The Floor of {date}" }

// It's none for a key that isn't a day's floor's.
pub fn date_of(key: Str) -> Date? { Date.parse(try key.strip_prefix("The Floor of ")) }

// Chance proposes rooms until the solver finds one that's worth playing.
pub fn chamber_on(date: Date) -> Chamber {
  claim is_fewest(result.start, result.par) and 14 <= result.par <= 30
  claim result.key == key_on(date)

  var rng = random.new(date.day_number())
  loop {
    start = propose(edit rng) else continue
    if not are_carvings_spread(start.stones) { continue }
    steps = solver.solve(start) else continue
    if least_par <= steps.size <= most_par {
      advice = "Everyone gets this same floor today. Tomorrow the temple will build another."
      return Chamber { key: key_on(date), advice, par: steps.size, start }
    }
  }
}

// Stones that wander together end up in one corner, which makes a dull chamber.
fn are_carvings_spread(stones: [Stone]) -> Bool {
  stones.all(a => stones.all(b => a == b or a.carving.steps_to(b.carving) >= 3))
}

// Carvings that are scattered at random are seldom in reach. So this wanders about first, and
// carves each symbol where its stone has got to.
fn propose(edit rng: Rng) -> Room? {
  bare = try scatter(edit rng)
  if not bare.lean().is_within(bare.floor.threshold) { return none }

  var room = copy bare
  for index in 0..room.stones.size {
    for _ in 0..40 {
      room = step.outcome(room, Heading.all[rng.below(4)]) else continue
    }

    var stones = copy room.stones
    stones[index].carving = stones[index].tile
    if stones[index].tile == pivot or bare.stones.any(it => it.tile == stones[index].tile) {
      return none
    }

    room = try Room.of(room.floor, room.explorer, stones)
  }

  carved = List.filled_by(bare.stones.size, at => Stone {
    ..bare.stones[at],
    carving: room.stones[at].carving,
  })

  Room.of(bare.floor, pivot, carved)
}

// Three pairs of posts that face each other across the pivot, and three stones with no carvings
// yet.
fn scatter(edit rng: Rng) -> Room? {
  var floor = Floor { radius: 3, threshold: 5 + rng.below(3), posts: [] }
  for tile in rng.sample(floor.tiles().filter(it => it.north > 0), 3) {
    floor.posts.extend([tile, Tile { east: -tile.east, north: -tile.north }])
  }

  symbols = rng.sample(Symbol.all, 3).sorted_by(symbol => Int(symbol))
  tiles = rng.sample(floor.tiles(), 3)
  stones = List.filled_by(3, at => Stone { symbol: symbols[at], tile: tiles[at], carving: nowhere })
  Room.of(floor, pivot, stones)
}
