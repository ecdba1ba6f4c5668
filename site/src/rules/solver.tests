import ./plan

test "it finds the shortest way, including the walk back to level the floor" {
  room = plan.read(5, ". . . . .\nM . . m .\n. . @ . .\n. . . . .\n. . . . .")
  expect solve(room) == [Heading.east, :east, :west, :west]
}

test "it finds no way if the explorer can't tip the floor" {
  expect solve(plan.read(9, "M . m\n. @ .\n. . .")) is none
}

test "it finds no way if the one tile that would level the floor has a post on it" {
  expect solve(plan.read(3, ". P p\n. @ .\n. . .")) is not none
  expect solve(plan.read(3, ". P p\n. @ .\n# . .")) is none
}
