// A floor and all that's on it, at one moment. Only this file can move anything.
import ./balance { Lean, door_mark, explorer_weight, leverage }
import ./floor { Floor }
import ./grid { Heading, Tile }
import ./stone { Stone }

pub type Room {
  pub readonly floor: Floor,
  pub readonly explorer: Tile,
  pub readonly stones: List<Stone>,
}
  claim is_roomy(@floor, @explorer, @stones)

// Nothing is off the floor or inside a post, and no two things share a tile.
spec fn is_roomy(floor: Floor, explorer: Tile, stones: [Stone]) -> Bool {
  floor.is_open(explorer)
    and (every stone in stones { floor.is_open(stone.tile) and stone.tile != explorer })
    and every later in 0..stones.size {
      every earlier in 0..later { stones[earlier].tile != stones[later].tile }
    }
}

fn has_space(floor: Floor, explorer: Tile, stones: [Stone]) -> Bool {
  floor.is_open(explorer)
    and stones.all(stone => floor.is_open(stone.tile) and stone.tile != explorer)
    and are_apart(stones)
}

fn are_apart(stones: [Stone]) -> Bool {
  claim result == every later in 0..stones.size {
    every earlier in 0..later { stones[earlier].tile != stones[later].tile }
  }

  for later, stone in stones {
    if stones[..later].any(earlier => earlier.tile == stone.tile) { return false }
  }

  true
}

// Returns none if something is off the floor, or on a tile that's taken.
pub fn Room.of(take floor: Floor, explorer: Tile, take stones: List<Stone>) -> Room? {
  claim (result is not none) == is_roomy(floor, explorer, stones)
  claim if result is some(room) {
    room.floor == floor and room.explorer == explorer and room.stones == stones
  }

  if not has_space(floor, explorer, stones) { return none }
  Room { floor, explorer, stones }
}

// Each weight times its distance from the pivot, added up. A locked stone counts like any other.
pub fn Room.lean(self) -> Lean {
  claim result.east == @east_sum() and result.north == @north_sum()

  var total = leverage(explorer_weight, @explorer)
  for stone in @stones {
    share = leverage(stone.symbol.weight, stone.tile)
    total.east += share.east
    total.north += share.north
  }

  total
}

// What the lean would be if the explorer stood on that tile, with the stones where they are now.
pub fn Room.lean_from(self, tile: Tile) -> Lean {
  claim result.east == @east_sum() + 5 * (tile.east - @explorer.east)
  claim result.north == @north_sum() + 5 * (tile.north - @explorer.north)

  (now, here) = (@lean(), leverage(explorer_weight, @explorer))
  there = leverage(explorer_weight, tile)
  Lean { east: now.east - here.east + there.east, north: now.north - here.north + there.north }
}

spec fn Room.east_sum(self) -> Int {
  5 * @explorer.east + @stones.sum(it => it.symbol.weight * it.tile.east)
}

spec fn Room.north_sum(self) -> Int {
  5 * @explorer.north + @stones.sum(it => it.symbol.weight * it.tile.north)
}

pub fn Room.is_free(self, tile: Tile) -> Bool {
  claim result
    == (@floor.is_open(tile)
      and tile != @explorer
      and every stone in @stones { stone.tile != tile })

  @floor.is_open(tile) and tile != @explorer and not @stones.any(stone => stone.tile == tile)
}

pub fn Room.is_all_locked(self) -> Bool { @stones.all(stone => stone.is_locked()) }

pub fn Room.is_door_open(self) -> Bool {
  claim result == @is_solved()

  @is_all_locked() and @lean().is_within(door_mark)
}

pub spec fn Room.is_solved(self) -> Bool {
  (every stone in @stones { stone.tile == stone.carving })
    and @east_sum().abs() <= 2
    and @north_sum().abs() <= 2
}

// Moves the explorer one tile, if that tile is free. The explorer can't push a stone.
pub fn Room.walk(edit self, heading: Heading) -> Bool {
  claim result == old @is_free(@explorer.next(heading))
  claim @explorer == if result { old @explorer.next(heading) } else { old @explorer }
  claim @stones == old @stones and @floor == old @floor

  target = @explorer.next(heading)
  if not @is_free(target) { return false }
  @explorer = target
  true
}

// Whether the stone is loose, and has nothing in its way.
pub fn Room.can_slide(self, stone: Stone, heading: Heading) -> Bool {
  claim result == (stone.tile != stone.carving and @is_free(stone.tile.next(heading)))

  not stone.is_locked() and @is_free(stone.tile.next(heading))
}

// The way that stones slide next, or none if all is at rest. They take the steeper slope while any
// of them can, and otherwise the other one, if that's past the threshold too.
pub fn Room.downhill(self) -> Heading? {
  claim if result is some(heading) { @is_giving_way(heading) }
  claim every other: Heading {
    if @is_giving_way(other) {
      result is some(heading) and @lean().toward(heading) >= @lean().toward(other)
    }
  }

  // East or west wins a tie, so stones only take north or south over it if that's steeper.
  claim if result is some(:north | :south) and (@is_giving_way(:east) or @is_giving_way(:west)) {
    @north_sum().abs() > @east_sum().abs()
  }

  slopes = @lean().slopes(@floor.threshold)
  slopes.first_where(heading => @stones.any(stone => @can_slide(stone, heading)))
}

// Whether the sum is past the threshold that way, and some stone is free to follow it.
pub spec fn Room.is_giving_way(self, heading: Heading) -> Bool {
  @lean().toward(heading) > @floor.threshold and any stone in @stones { @can_slide(stone, heading) }
}

pub spec fn Room.is_at_rest(self) -> Bool {
  every heading: Heading { not @is_giving_way(heading) }
}

// Slides each stone that can go by one tile, and returns false if all is at rest. Going by single
// tiles means that no stone can jump over its symbol, and that the lean is summed afresh each time.
pub fn Room.slide(edit self) -> Bool {
  claim result == (old @downhill() is not none)
  claim if old @downhill() is some(heading) { has_slid(old self, self, heading) }
  claim if result { @steepness() > old @steepness() } else { identical(self, old self) }

  heading = @downhill() else return false
  @shift(heading)
  true
}

fn Room.shift(edit self, heading: Heading) {
  claim has_slid(old self, self, heading)
  claim has_gained(old self, self, heading)

  // The lowest stones go first, so that a row of them slides together.
  for rank in reverse -@floor.radius..=@floor.radius {
    invariant is_sliding(old self, self, heading, rank, 0) and has_gained(old self, self, heading)

    for index in 0..@stones.size {
      invariant is_sliding(old self, self, heading, rank, index)
      invariant has_gained(old self, self, heading)

      stone = @stones[index]
      if stone.tile.along(heading) == rank and @can_slide(stone, heading) {
        @stones[index].tile = stone.tile.next(heading)
      }
    }
  }
}

// Only the stones have changed, and each has had its turn.
pub spec fn has_slid(before: Room, after: Room, heading: Heading) -> Bool {
  only_stones_differ(before, after)
    and every index, stone in before.stones { had_turn(stone, after.stones[index], after, heading) }
}

// A stone was either loose and went one tile, or has stayed because it's locked or blocked.
spec fn had_turn(was: Stone, now: Stone, room: Room, heading: Heading) -> Bool {
  if now == was {
    not room.can_slide(was, heading)
  } else {
    not was.is_locked() and now == Stone { ..was, tile: was.tile.next(heading) }
  }
}

spec fn only_stones_differ(before: Room, after: Room) -> Bool {
  after.floor == before.floor
    and after.explorer == before.explorer
    and after.stones.size == before.stones.size
}

// The stones that are lower than `rank` have had their turns, and so have those in it up to `next`.
spec fn is_sliding(before: Room, now: Room, heading: Heading, rank: Int, next: Int) -> Bool {
  only_stones_differ(before, now) and every index, stone in before.stones {
    if stone.tile.along(heading) > rank or (stone.tile.along(heading) == rank and index < next) {
      had_turn(stone, now.stones[index], now, heading)
    } else {
      now.stones[index] == stone
    }
  }
}

// If any stone has moved, the floor leans further that way. The other sum is as it was.
spec fn has_gained(before: Room, after: Room, heading: Heading) -> Bool {
  eastward = after.east_sum() - before.east_sum()
  northward = after.north_sum() - before.north_sum()
  (gain, drift) = match heading {
    :north => (northward, eastward)
    :east => (eastward, northward)
    :south => (-northward, eastward)
    :west => (-eastward, northward)
  }

  drift == 0 and (gain > 0 or (gain == 0 and after.stones == before.stones))
}

// Each slide makes this greater, and it has a limit, which is why the stones always come to rest.
// No distance is over 4 on either axis, so the explorer adds at most 40, and a stone at most 24.
pub spec fn Room.steepness(self) -> Int {
  claim result <= 40 + 24 * @stones.size

  @east_sum().abs() + @north_sum().abs()
}
