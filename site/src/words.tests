import ./rules/temple { chambers }

test "a room's description places the explorer, the stones, their symbols and the posts" {
  expect describe(chambers[1].start)
    == "A floor of 5 by 5 tiles. You are at the pivot. Moon is at 2 east 2 north, and belongs at "
      + "2 west 2 south. There are posts at 1 west, 1 east."
}

expect directions([:east, :east, :north, :east]) == "2 east, then 1 north, then 1 east"
