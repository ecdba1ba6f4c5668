import time { Date }
import ../helpers/floors { layout_of, moon_floor, random_layout, tile }
import ./daily
import ./plan
import ./temple { chambers }

test "the order of placing makes no difference" {
  var layout = Layout()
  layout.place(tile(1, 1), :carving(:moon))
  layout.place(tile(2, 2), :stone(:moon))
  layout.place(tile(-2, 1), :stone(:moon))
  expect layout == moon_floor() and layout.room() == chambers[0].start
}

test "a tile holds one thing, and the explorer can be moved but not removed" {
  var layout = moon_floor()
  expect not layout.place(tile(1, 1), :stone(:moon)) and not layout.place(tile(1, 1), :explorer)
  expect not layout.place(tile(3, 0), :post) and not layout.move(tile(-2, 1), pivot)
  expect not layout.remove(pivot) and layout == moon_floor()

  expect layout.place(tile(0, 2), :post) and layout.move(tile(0, 2), tile(0, -2))
  expect layout.move(pivot, tile(1, 0)) and layout.remove(tile(1, 1))
  expect layout.room().floor.posts == [tile(0, -2)] and layout.room().explorer == tile(1, 0)
  expect layout.find(:carving(:moon)) is none
}

test "narrowing is refused while anything lies outside" {
  cell = each(Cell.post, Cell.explorer, Cell.stone(:sun), Cell.carving(:sun))
  var layout = moon_floor()
  expect layout.resize(4) and layout.place(each(tile(3, 0), tile(-1, -3)), cell)
  expect not layout.resize(2) and layout.radius == 4 and layout.resize(3)
}

test "a copy of a temple chamber starts from just the same room" {
  for chamber in chambers { expect layout_of(chamber.start).room() == chamber.start }
}

test "so does a copy of a day's floor, apart from the order of its posts" {
  set_time_limit(120s)
  start = daily.chamber_on(Date.of(2027, 1, each(1..=20)) else panic("it isn't a date")).start
  room = layout_of(start).room()
  expect Set.of(room.floor.posts) == Set.of(start.floor.posts)
  expect (room.stones, room.explorer) == (start.stones, start.explorer)
  expect (room.floor.radius, room.floor.threshold) == (start.floor.radius, start.floor.threshold)
}

test "a layout's room loses none of its pieces" (seed: u32) {
  layout = random_layout(seed, 4, 5)
  expect Layout.copy_of(layout.room()) == layout
}

expect Layout.copy_of(plan.read(5, "M . m\n. @ .\n. . .")) is none
