import ./model { random_room, world_of }
import ./plan

test "it finds the shortest way, including the walk back to level the floor" {
  room = plan.read(5, ". . . . .\nM . . m .\n. . @ . .\n. . . . .\n. . . . .")
  expect solve(room) == [Heading.east, :east, :west, :west]
}

test "it finds no way if the explorer can't tip the floor" {
  expect solve(plan.read(9, "M . m\n. @ .\n. . .")) is none
}

test "it finds no way if the one tile that would level the floor has a post on it" {
  expect solve(plan.read(3, ". P p\n. @ .\n. . .")) is not none
  expect solve(plan.read(3, ". P p\n. @ .\n# . .")) is none
}

test "it agrees with a plain model on how many steps a room takes, or that it can't be done" {
  set_time_limit(120s)
  var solved = 0
  for seed in 0..600 {
    room = random_room(seed, 2, 3)
    fewest = world_of(room).fewest_steps()
    expect solve(room)?.size == fewest
    if fewest is not none { solved += 1 }
  }

  // Both answers have to come up often.
  expect 50 <= solved <= 550
}
