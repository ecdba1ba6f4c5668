// A floor and all that's on it, at one moment. Only this file can move anything.
import ./balance { Lean, door_mark, explorer_weight, leverage }
import ./floor { Floor }
import ./grid { Heading, Tile }
import ./stone { Stone }

pub type Room {
  pub readonly floor: Floor,
  pub readonly explorer: Tile,
  pub readonly stones: List<Stone>,
}
  claim has_space(@floor, @explorer, @stones)

// Nothing is off the floor or inside a post, and no two things share a tile.
fn has_space(floor: Floor, explorer: Tile, stones: [Stone]) -> Bool {
  floor.is_open(explorer)
    and stones.all(stone => floor.is_open(stone.tile) and stone.tile != explorer)
    and are_apart(stones)
}

fn are_apart(stones: [Stone]) -> Bool {
  claim result == every later in 0..stones.size {
    every earlier in 0..later { stones[earlier].tile != stones[later].tile }
  }

  for later, stone in stones {
    if stones[..later].any(earlier => earlier.tile == stone.tile) { return false }
  }

  true
}

// Returns none if something is off the floor, or on a tile that's taken.
pub fn Room.of(take floor: Floor, explorer: Tile, take stones: List<Stone>) -> Room? {
  if not has_space(floor, explorer, stones) { return none }
  Room { floor, explorer, stones }
}

// Each weight times its distance from the pivot, added up. A locked stone counts like any other.
pub fn Room.lean(self) -> Lean {
  claim result.east
    == explorer_weight * @explorer.east + @stones.sum(it => it.symbol.weight * it.tile.east)
  claim result.north
    == explorer_weight * @explorer.north + @stones.sum(it => it.symbol.weight * it.tile.north)

  var total = leverage(explorer_weight, @explorer)
  for stone in @stones {
    share = leverage(stone.symbol.weight, stone.tile)
    total.east += share.east
    total.north += share.north
  }

  total
}

pub fn Room.is_free(self, tile: Tile) -> Bool {
  @floor.is_open(tile) and tile != @explorer and not @stones.any(stone => stone.tile == tile)
}

pub fn Room.is_all_locked(self) -> Bool { @stones.all(stone => stone.is_locked()) }

pub fn Room.is_door_open(self) -> Bool {
  claim result
    == ((every stone in @stones { stone.tile == stone.socket })
      and @lean().east.abs() <= 2
      and @lean().north.abs() <= 2)

  @is_all_locked() and @lean().is_within(door_mark)
}

// Moves the explorer one tile, if that tile is free. The explorer can't push a stone.
pub fn Room.walk(edit self, heading: Heading) -> Bool {
  claim result == old @is_free(@explorer.next(heading))
  claim @explorer == if result { old @explorer.next(heading) } else { old @explorer }
  claim @stones == old @stones and @floor == old @floor

  target = @explorer.next(heading)
  if not @is_free(target) { return false }
  @explorer = target
  true
}
