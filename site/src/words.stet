// Says in words what the canvas shows.
import ./rules/balance { door_mark }
import ./rules/grid { Heading, Tile }
import ./rules/layout { Cell, Layout }
import ./rules/room { Room }
import ./rules/stone { Symbol }
import ./rules/verdict { Range, Verdict, most_positions }

pub fn position(tile: Tile) -> Text {
  var parts = List<Text>()
  if tile.east != 0 {
    parts.push("{tile.east.abs()} {if tile.east > 0 { "east" } else { "west" }}")
  }

  if tile.north != 0 {
    parts.push("{tile.north.abs()} {if tile.north > 0 { "north" } else { "south" }}")
  }

  if parts.is_empty() { "the pivot" } else { parts.join(" ") }
}

// All that someone needs in order to play without seeing the floor.
pub fn describe(room: Room) -> Text {
  size = 2 * room.floor.radius + 1
  var text = "A floor of {size} by {size} tiles. You are at {position(room.explorer)}."
  for stone in room.stones {
    text.add(
      if stone.is_locked() {
        " {stone.symbol.label} is locked at {position(stone.tile)}."
      } else {
        " {stone.symbol.label} is at {position(stone.tile)}, and belongs at {position(stone.carving)}."
      }
    )
  }

  text + posts_of(room)
}

fn posts_of(room: Room) -> Text {
  if room.floor.posts.is_empty() { return "" }
  " There are posts at {room.floor.posts.map(position).join(", ")}."
}

pub fn thing(cell: Cell) -> Text {
  match cell {
    :bare => "nothing"
    :post => "a post"
    :explorer => "the explorer"
    :stone(symbol) => "the {symbol.name}"
    :carving(symbol) => "the {symbol.name}'s carving"
  }
}

// The same for a draft, whose stones and carvings may lack their partners.
pub fn describe_draft(layout: Layout) -> Text {
  (room, size) = (layout.room(), 2 * layout.radius + 1)
  var text = "A floor of {size} by {size} tiles. You start at {position(room.explorer)}."
  for cell in Symbol.all.flat_map(symbol => [Cell.stone(symbol), Cell.carving(symbol)]) {
    if layout.find(cell) is some(tile) {
      text.add(" {capital(thing(cell))} is at {position(tile)}.")
    }
  }

  text + posts_of(room)
}

// A heading, and then the reason.
pub fn ruling(verdict: Verdict) -> (Text, Text) {
  match verdict {
    :unfinished(has_stone, lone) => ("Unfinished.", what_is_missing(has_stone, lone))
    :tipping(lean) => {
      sums = "{signed(lean.east)} and {signed(lean.north)}"
      ("Already tipping.", "The sums start at {sums}, and neither may be past the threshold.")
    }
    :intricate =>
      ("Too intricate.", "Play can reach more than {most_positions.with_commas()} positions.")
    :impossible(:stranded(ranges)) => {
      stones = capital(listed(ranges.map(it => thing(:stone(it.symbol))), "and"))
      (
        "Impossible.",
        "{stones} can never lock. Dots show where {if ranges.size == 1 { "it" } else { "each" }} can go.",
      )
    }
    :impossible(:never_all_locked) => ("Impossible.", "Each stone can lock, but they can't all.")
    :impossible(:never_level) =>
      ("Impossible.", "Every stone can be locked, but the floor then can't be levelled.")
    :ready(par) => ("Ready.", "Par is {par}.")
  }
}

fn what_is_missing(has_stone: Bool, lone: [Cell]) -> Text {
  stones = lone.filter(it => it is :stone(_)).map(thing)
  carvings = lone.filter(it => it is :carving(_)).map(thing)
  var parts = List<Text>()
  if not stones.is_empty() { parts.push("There's no carving for {listed(stones, "or")}.") }
  if not carvings.is_empty() { parts.push("There's no stone for {listed(carvings, "or")}.") }
  if not has_stone and carvings.is_empty() { parts.push("There's no stone yet.") }
  parts.join(" ")
}

// What a stone's dots show.
pub fn range(of: Range) -> Text {
  "{capital(thing(:stone(of.symbol)))} can only be at {of.tiles.map(position).join(", ")}."
}

fn listed(items: [Text], conjunction: Str) -> Text {
  if items.size == 1 { return copy items[0] }
  "{items[..items.size - 1].join(", ")} {conjunction} {items[items.size - 1]}"
}

fn capital(text: Str) -> Text { text.first_bytes(1).upper_ascii() + text[1..] }

// A number with a true minus sign.
pub fn signed(number: Int) -> Text {
  if number < 0 { "−{-number}" } else { "{number}" }
}

pub fn tilt(room: Room) -> Text {
  slopes = room.lean().slopes(room.floor.threshold)
  if not slopes.is_empty() {
    return "Tipped {slopes.map(slope => slope.name).join(" and ")}"
  }

  if room.lean().is_within(door_mark) { "Level" } else { "Leaning, but holding" }
}

// What the door is waiting for.
pub fn goal(room: Room) -> Text {
  loose = room.stones.count(stone => not stone.is_locked())
  if loose > 0 { return "{loose.with_noun("stone", "stones")} to lock." }
  if room.is_door_open() { "The door is open." } else { "All locked. Now level the floor." }
}

// Such as "2 east, then 1 north".
pub fn directions(steps: [Heading]) -> Text {
  var legs = List<Text>(), length = 0
  for index, heading in steps {
    length += 1
    if steps.get(index + 1) == heading { continue }
    legs.push("{length} {heading.name}")
    length = 0
  }

  legs.join(", then ")
}
