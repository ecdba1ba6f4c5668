import ./model { World, world_of }
import ./temple { chambers }

fn steps_toward(chamber: Int, east: Int, north: Int) -> List<Heading>? {
  toward(chambers[chamber].start, Tile { east, north })?.steps
}

test "a route goes round a post, and by tiles that don't set a stone sliding" {
  expect steps_toward(1, 2, 0)?.size == 4

  // Going east twice and then south would be as short, but would slide the moon too soon.
  expect steps_toward(0, 2, -1) == [Heading.east, :south, :east]
}

test "a route stops at the step that slides a stone" {
  expect steps_toward(0, 0, 2) == [Heading.north]
}

test "there's no route to a post, a stone, the explorer's own tile or off the floor" {
  (east, north) = each((1, 0), (2, 2), (0, 0), (3, 0))
  expect steps_toward(1, east, north) is none
}

test "a route to any tile of any chamber moves no stone before its last step" {
  for chamber in chambers {
    for tile in chamber.start.floor.tiles() {
      route = toward(chamber.start, tile) else continue
      var room = copy chamber.start
      for heading in route.steps {
        expect room.stones == chamber.start.stones
        room = step.outcome(room, heading) else panic("a step is blocked")
      }

      expect room == route.end()
    }
  }
}

// The fewest steps to each tile, by walks that end as soon as a stone moves or the door opens.
fn distances(start: World) -> Map<(Int, Int), Int> {
  var found = Map<(Int, Int), Int>(), newest: List<World> = [start], steps = 0
  found[start.explorer] = 0
  while not newest.is_empty() {
    steps += 1
    for world in replace(edit newest, []) {
      for heading in Heading.all {
        next = world.moments(heading).last() else continue
        if found.has(next.explorer) { continue }
        found[next.explorer] = steps
        if next.blocks == start.blocks and not next.is_won() { newest.push(next) }
      }
    }
  }

  found
}

test "a route gets as near to its target as any could, in the fewest steps" (
  wandering: List<Heading>,
) {
  set_time_limit(120s)
  var room = copy chambers[each(5, 7, 12, 15)].start
  for heading in wandering {
    if step.outcome(room, heading) is some(next) and not next.is_door_open() { room = next }
  }

  fewest = distances(world_of(room))
  for target in room.floor.tiles().filter(tile => room.is_free(tile)) {
    best = fewest
      .map((at, steps) => ((at.0 - target.east).abs() + (at.1 - target.north).abs(), steps))
      .min()
    route = toward(room, target)
    end = route?.end().explorer else room.explorer
    expect (end.steps_to(target), route?.steps.size else 0) == best
  }
}
