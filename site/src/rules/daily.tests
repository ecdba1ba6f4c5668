import ./model { world_of }

fn day(offset: Int) -> Date {
  Date.of(2027, 1, 8)?.plus_days(offset) else panic("the date is out of range")
}

test "every day has a fair chamber, which can be solved in its par" {
  set_time_limit(120s)
  for offset in List.filled_by(120, day => day) + [-30_000, 1_000_000] {
    chamber = chamber_on(day(offset))
    room = chamber.start
    expect solver.solve(room)?.size == chamber.par and 14 <= chamber.par <= 30
    expect world_of(room).fewest_steps() == chamber.par
    expect room.lean().is_within(room.floor.threshold)
    expect room.stones.all(stone => room.is_free(stone.socket))
    for (a, b) in [(0, 1), (0, 2), (1, 2)] {
      expect room.stones[a].socket.steps_to(room.stones[b].socket) >= 3
    }
  }
}

test "a date always gives the same chamber, and the next day gives another" {
  expect chamber_on(day(0)) == chamber_on(day(0))
  expect chamber_on(day(0)).start != chamber_on(day(1)).start
}
