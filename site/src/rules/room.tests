import ./grid { pivot }
import ./plan
import ./stone { Symbol }

fn cramped() -> Room {
  plan.read(9, """
      m . . . P
      . . # . .
      . M . . .
      . . . S @
      p . . . s
      """)
}

test "the lean adds up each weight times its distance, with the explorer's" {
  // The explorer, the moon, the sun and the peak, in that order.
  expect cramped().lean() == Lean { east: 10 - 1 + 2 + 6, north: -5 + 0 - 2 + 6 }
}

test "the lean from another tile moves only the explorer's share" {
  expect cramped().lean_from(Tile { east: -1, north: 2 }) == Lean { east: -5 + 7, north: 10 + 4 }
}

test "the explorer can't walk off the floor, or into a stone or a post" {
  var room = cramped()
  expect not room.walk(:east) and not room.walk(:west)
  expect room == cramped()
  expect room.walk(:north) and room.walk(:north) and room.walk(:west)
  expect not room.walk(:west)
  expect room.explorer == Tile { east: 1, north: 1 }
}

test "a room can't be made with two things on one tile" {
  floor = Floor { radius: 1, threshold: 5, posts: [Tile { east: 0, north: 1 }] }
  moon = Stone { symbol: :moon, tile: Tile { east: 1, north: 0 }, carving: pivot }
  expect Room.of(floor, pivot, [moon]) is not none
  expect Room.of(floor, moon.tile, [moon]) is none
  expect Room.of(floor, floor.posts[0], [moon]) is none
  expect Room.of(floor, pivot, [moon, Stone { ..moon, symbol: :sun }]) is none
}

fn with_stone(symbol: Symbol, tile: Tile, carving: Tile) -> Room {
  floor = Floor { radius: 2, threshold: 9, posts: [] }
  Room.of(floor, pivot, [Stone { symbol, tile, carving }]) else panic("no space")
}

test "the door needs every stone locked, and both sums within two of level" {
  near = Tile { east: 1, north: -1 }
  expect with_stone(:sun, near, near).is_door_open()
  expect not with_stone(:peak, near, near).is_door_open()
  expect not with_stone(:moon, near, Tile { east: 2, north: 2 }).is_door_open()
}
