import ../helpers/floors { tile }
import ./grid { Tile }
import ./model { random_room, world_of }
import ./plan

// Where the stones are at each moment, in the order leaf, moon, sun, eye, peak.
fn trail(room: Room, heading: Heading) -> List<List<Tile>> {
  play(room, heading).map(moment => moment.stones.map(stone => stone.tile))
}

const lone_moon = """
  . . . . .
  . . . . .
  . . @ . .
  M . . m .
  . . . . .
  """

test "a stone stays at the threshold, and slides once the sum passes it" {
  // A step east makes the sum 5 - 2.
  expect trail(plan.read(3, lone_moon), :east).size == 1
  expect trail(plan.read(2, lone_moon), :east).size > 1
}

test "a stone locks as it crosses its symbol, though the floor is still tipped" {
  expect trail(plan.read(2, lone_moon), :east)
    == [[tile(-2, -1)], [tile(-1, -1)], [tile(0, -1)], [tile(1, -1)]]
}

test "a locked stone stays put when the floor tips, and still counts" {
  locked = outcome(plan.read(2, lone_moon), :east) else panic("blocked")
  expect trail(locked, :east) == [[tile(1, -1)]]
  expect locked.lean().east == 5 + 1 and locked.lean().north == -1
}

test "a row slides together, over the wrong symbols, until the explorer stops it" {
  room = plan.read(5, """
      . . . . m
      . . . . .
      L M l @ .
      . . . . .
      . . . . .
      """)
  expect trail(room, :east)
    == [[tile(-2, 0), tile(-1, 0)], [tile(-1, 0), tile(0, 0)], [tile(0, 0), tile(1, 0)]]
}

test "a stone turns a corner when it jams and the other sum is past the threshold too" {
  room = plan.read(7, """
      . . . . .
      m . . . @
      . . . . .
      . . . . .
      . . M # .
      """)

  // The post holds it against the eastward slope, so it goes north, and then east at once.
  expect trail(room, :north)
    == [[tile(0, -2)], [tile(0, -1)], [tile(1, -1)], [tile(2, -1)], [tile(2, 0)], [tile(2, 1)]]
}

test "a step into a post or off the floor does nothing" {
  room = plan.read(5, ". # .\n. @ .\n. . .")
  expect play(room, :north).is_empty()
  edge = outcome(room, :east) else panic("blocked")
  expect outcome(edge, :east) is none
}

test "stones go east or west first when the two sums are exactly as steep" {
  room = plan.read(4, """
      m . . . .
      . . @ . .
      . . M . .
      . . . . .
      . . . . .
      """)

  // A step east makes both sums 5.
  expect trail(room, :east)[1] == [tile(1, 0)]
}

test "every moment of a walk through any room agrees with a plain model" (
  seed: Int,
  steps: List<Heading>,
) {
  var room = random_room(seed, 4, 5)
  for heading in steps {
    world = world_of(room)
    expect (room.lean().east, room.lean().north) == world.sums()
    expect room.is_door_open() == world.is_won()
    expect play(room, heading).map(world_of) == world.moments(heading)
    room = outcome(room, heading) else room
  }
}
