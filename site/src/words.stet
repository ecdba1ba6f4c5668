// Says in words what the canvas shows.
import ./rules/balance { door_mark }
import ./rules/grid { Heading, Tile }
import ./rules/layout { Cell, Layout }
import ./rules/room { Room }
import ./rules/stone { Symbol }

pub fn position(tile: Tile) -> Text {
  var parts = List<Text>()
  if tile.east != 0 {
    parts.push("{tile.east.abs()} {if tile.east > 0 { "east" } else { "west" }}")
  }

  if tile.north != 0 {
    parts.push("{tile.north.abs()} {if tile.north > 0 { "north" } else { "south" }}")
  }

  if parts.is_empty() { "the pivot" } else { parts.join(" ") }
}

// All that someone needs in order to play without seeing the floor.
pub fn describe(room: Room) -> Text {
  size = 2 * room.floor.radius + 1
  var text = "A floor of {size} by {size} tiles. You are at {position(room.explorer)}."
  for stone in room.stones {
    text.add(
      if stone.is_locked() {
        " {stone.symbol.label} is locked at {position(stone.tile)}."
      } else {
        " {stone.symbol.label} is at {position(stone.tile)}, and belongs at {position(stone.socket)}."
      }
    )
  }

  text + posts_of(room)
}

fn posts_of(room: Room) -> Text {
  if room.floor.posts.is_empty() { return "" }
  " There are posts at {room.floor.posts.map(position).join(", ")}."
}

pub fn thing(cell: Cell) -> Text {
  match cell {
    :bare => "nothing"
    :post => "a post"
    :explorer => "the explorer"
    :stone(symbol) => "the {symbol.name}"
    :carving(symbol) => "the {symbol.name}'s carving"
  }
}

// The same for a draft, whose stones and carvings may lack their partners.
pub fn describe_draft(layout: Layout) -> Text {
  (room, size) = (layout.room(), 2 * layout.radius + 1)
  var text = "A floor of {size} by {size} tiles. You start at {position(room.explorer)}."
  for cell in Symbol.all.flat_map(symbol => [Cell.stone(symbol), Cell.carving(symbol)]) {
    if layout.find(cell) is some(tile) {
      text.add(" {capital(thing(cell))} is at {position(tile)}.")
    }
  }

  text + posts_of(room)
}

fn capital(text: Str) -> Text { text.first_bytes(1).upper_ascii() + text[1..] }

// A number with a true minus sign.
pub fn signed(number: Int) -> Text {
  if number < 0 { "−{-number}" } else { "{number}" }
}

pub fn tilt(room: Room) -> Text {
  slopes = room.lean().slopes(room.floor.threshold)
  if not slopes.is_empty() {
    return "Tipped {slopes.map(slope => slope.name).join(" and ")}"
  }

  if room.lean().is_within(door_mark) { "Level" } else { "Leaning, but holding" }
}

// What the door is waiting for.
pub fn goal(room: Room) -> Text {
  loose = room.stones.count(stone => not stone.is_locked())
  if loose > 0 { return "{loose.with_noun("stone", "stones")} to lock." }
  if room.is_door_open() { "The door is open." } else { "All locked. Now level the floor." }
}

// Such as "2 east, then 1 north".
pub fn directions(steps: [Heading]) -> Text {
  var legs = List<Text>(), length = 0
  for index, heading in steps {
    length += 1
    if steps.get(index + 1) == heading { continue }
    legs.push("{length} {heading.name}")
    length = 0
  }

  legs.join(", then ")
}
