// Reads a room from a plan that's drawn in text, with north at the top:
//
//     . . m      `@` is the explorer and `#` is a post. A capital letter is a stone, by the first
//     # @ .      letter of its symbol's name, and the same small letter is its carving.
//     . . M
import ./balance { Threshold }
import ./floor { Floor, Radius }
import ./grid { Tile }
import ./room { Room }
import ./stone { Stone, Symbol }

// A plan is written by a programmer, so a mistake in one is a panic.
pub fn read(threshold: Threshold, plan: Str) -> Room {
  radius = Radius.of(plan.lines().size / 2) else panic("the plan has too few or too many rows")
  floor = Floor { radius, threshold, posts: tiles_marked(plan, "#") }
  explorer = tiles_marked(plan, "@").first() else panic("the plan has no explorer")
  stones = Symbol.all.filter_map(symbol => find_stone(plan, symbol))
  Room.of(floor, explorer, stones) else panic("something in the plan is off the floor")
}

fn find_stone(plan: Str, symbol: Symbol) -> Stone? {
  letter = symbol.label.first_bytes(1)
  tile = try tiles_marked(plan, letter).first()
  carving = tiles_marked(plan, letter.lower_ascii()).first() else panic("a stone has no carving")
  Stone { symbol, tile, carving }
}

fn tiles_marked(plan: Str, mark: Str) -> List<Tile> {
  rows = plan.lines()
  radius = rows.size / 2
  var found = List<Tile>()
  for row, line in rows {
    for column, word in line.split(' ').list() {
      if word == mark {
        found.push(Tile { east: column - radius, north: radius - row })
      }
    }
  }

  found
}
