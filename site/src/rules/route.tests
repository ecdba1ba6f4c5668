import ./temple { chambers }

fn steps_toward(chamber: Int, east: Int, north: Int) -> List<Heading>? {
  toward(chambers[chamber].start, Tile { east, north })?.steps
}

test "a route goes round a post, and by tiles that don't set a stone sliding" {
  expect steps_toward(1, 2, 0)?.size == 4

  // Going east twice and then south would be as short, but would slide the moon too soon.
  expect steps_toward(0, 2, -1) == [Heading.east, :south, :east]
}

test "a route stops at the step that slides a stone" {
  expect steps_toward(0, 0, 2) == [Heading.north]
}

test "there's no route to a post, a stone, the explorer's own tile or off the floor" {
  (east, north) = each((1, 0), (2, 2), (0, 0), (3, 0))
  expect steps_toward(1, east, north) is none
}

test "a route to any tile of any chamber moves no stone before its last step" {
  for chamber in chambers {
    for tile in chamber.start.floor.tiles() {
      route = toward(chamber.start, tile) else continue
      var room = copy chamber.start
      for heading in route.steps {
        expect room.stones == chamber.start.stones
        room = step.outcome(room, heading) else panic("a step is blocked")
      }

      expect room == route.end()
    }
  }
}
