import ./plan

test "it finds the shortest way, including the walk back to level the floor" {
  room = plan.read(". . . . .\nM . . m .\n. . @ . .\n. . . . .\n. . . . .", 5)
  expect solve(room) == [Heading.east, :east, :west, :west]
}

test "it finds no way if the explorer can't tip the floor" {
  expect solve(plan.read("M . m\n. @ .\n. . .", 9)) is none
}

test "it finds no way if the one tile that would level the floor has a post on it" {
  expect solve(plan.read(". P p\n. @ .\n. . .", 3)) is not none
  expect solve(plan.read(". P p\n. @ .\n# . .", 3)) is none
}
