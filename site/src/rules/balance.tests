test "a sum that only reaches the threshold doesn't tip the floor" {
  expect Lean { east: 5, north: -5 }.slopes(5) == []
  expect Lean { east: 6, north: -5 }.slopes(5) == [:east]
  expect Lean { east: 5, north: -6 }.slopes(5) == [:south]
}

test "the steeper slope comes first, and east or west wins a tie" {
  expect Lean { east: -6, north: 7 }.slopes(5) == [:north, :west]
  expect Lean { east: -8, north: 7 }.slopes(5) == [:west, :north]
  expect Lean { east: 7, north: -7 }.slopes(5) == [:east, :south]
}
