// Says in words what the canvas shows.
import ./rules/grid { Tile }
import ./rules/room { Room }

fn position(tile: Tile) -> Text {
  var parts = List<Text>()
  if tile.east != 0 {
    parts.push("{tile.east.abs()} {if tile.east > 0 { "east" } else { "west" }}")
  }

  if tile.north != 0 {
    parts.push("{tile.north.abs()} {if tile.north > 0 { "north" } else { "south" }}")
  }

  if parts.is_empty() { "the pivot" } else { parts.join(" ") }
}

// All that someone needs in order to play without seeing the floor.
pub fn describe(room: Room) -> Text {
  size = 2 * room.floor.radius + 1
  var text = "A floor of {size} by {size} tiles. You are at {position(room.explorer)}."
  for stone in room.stones {
    text.add(
      if stone.is_locked() {
        " {stone.symbol.label} is locked at {position(stone.tile)}."
      } else {
        " {stone.symbol.label} is at {position(stone.tile)}, and belongs at {position(stone.socket)}."
      }
    )
  }

  if not room.floor.posts.is_empty() {
    text.add(" There are posts at {room.floor.posts.map(position).join(", ")}.")
  }

  text
}
