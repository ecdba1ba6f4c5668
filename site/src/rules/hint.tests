import ./model { World, world_of }
import ./temple { chambers }

test "a hint goes as far as the next slide, and shrinks as it's followed" {
  hint = for_room(chambers[0].start)
  expect hint == :go([:east, :east], 4)
  expect hint.after(:east) == Hint.go([:east], 3)
  expect hint.after(:east)?.after(:east) is none
  expect hint.after(:south) is none
}

test "following hints opens every door in its par" {
  chamber = chambers[each(0..16)]
  var room = copy chamber.start, taken = 0
  while not room.is_door_open() {
    :go(steps, to_door) = for_room(room) else panic("a hint led to a dead end")
    expect taken + to_door == chamber.par and not should_warn(room)
    for heading in steps {
      room = step.outcome(room, heading) else panic("a step is blocked")
    }

    taken += steps.size
  }

  expect taken == chamber.par
}

test "a warning is only given when there really is no way out" (wandering: List<Heading>) {
  var room = copy chambers[each(2, 8, 12)].start
  for heading in wandering { room = step.outcome(room, heading) else room }
  if should_warn(room) { expect for_room(room) == :dead_end }
}

// Up to `most` of the rooms that play can lead to, nearest first.
fn rooms_from(start: Room, most: Int) -> List<Room> {
  var rooms = Set.of([start]), index = 0
  while index < rooms.size and rooms.size < most {
    room = copy rooms.key_at(index)
    for heading in Heading.all {
      if not room.is_door_open() and step.outcome(room, heading) is some(next) { rooms.add(next) }
    }

    index += 1
  }

  rooms.into_list()
}

// Whether every walk leaves the stones where they are, and the door shut.
fn is_frozen(start: World) -> Bool {
  var worlds = Set.of([start]), index = 0
  while index < worlds.size {
    world = copy worlds.key_at(index)
    if world.blocks != start.blocks or world.is_won() { return false }
    for heading in Heading.all {
      if world.moments(heading).last() is some(next) { worlds.add(next) }
    }

    index += 1
  }

  true
}

test "the small floors are the first seven and Tight Fit" {
  small = chambers.filter(chamber => chamber.start.floor.radius <= 2)
  expect small == chambers[..7] + [chambers[10]] and small[7].key == "Tight Fit"
}

test "a small floor warns of every dead end, and a larger one just when nothing can move" {
  set_time_limit(120s)
  chamber = chambers[each(0..16)]
  for room in rooms_from(chamber.start, 300) {
    world = world_of(room)
    is_due = if world.radius == 2 { world.fewest_steps() is none } else { is_frozen(world) }
    expect should_warn(room) == is_due
  }
}
