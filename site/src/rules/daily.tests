import crc
import ./model { world_of }

fn day(offset: Int) -> Date {
  Date.of(2027, 1, 8)?.plus_days(offset) else panic("the date is out of range")
}

test "every day has a fair chamber, which can be solved in its par" {
  set_time_limit(120s)
  for offset in List.filled_by(120, day => day) + [-30_000, 1_000_000] {
    chamber = chamber_on(day(offset))
    room = chamber.start
    expect solver.solve(room)?.size == chamber.par and 14 <= chamber.par <= 30
    expect world_of(room).fewest_steps() == chamber.par
    expect room.lean().is_within(room.floor.threshold)
    expect room.stones.all(stone => room.is_free(stone.carving))
    for (a, b) in [(0, 1), (0, 2), (1, 2)] {
      expect room.stones[a].carving.steps_to(room.stones[b].carving) >= 3
    }
  }
}

test "a date always gives the same chamber, and the next day gives another" {
  expect chamber_on(day(0)) == chamber_on(day(0))
  expect chamber_on(day(0)).start != chamber_on(day(1)).start
}

// The floor as plan.stet would read it, with a row on each line.
fn drawing(room: Room) -> Text {
  marks = room.floor.tiles().map(tile => mark_at(room, tile))
  marks.chunks(2 * room.floor.radius + 1).map(row => row.join(" ")).join("\n")
}

fn mark_at(room: Room, tile: Tile) -> Text {
  for stone in room.stones {
    letter = stone.symbol.label.first_bytes(1)
    if stone.tile == tile { return letter }
    if stone.carving == tile { return letter.lower_ascii() }
  }

  if room.floor.posts.has(tile) { "#" } else if room.explorer == tile { "@" } else { "." }
}

fn summary(chamber: Chamber) -> Text {
  "{chamber.key}, par {chamber.par}, threshold {chamber.start.floor.threshold}\n"
    + drawing(chamber.start)
}

// A record is kept under the date, and friends may have different versions of the page. So if these
// two tests fail, the change mustn't apply to any date that players have already reached.
test "a date's floor never changes" {
  expect summary(chamber_on(day(0))) == """
    The Floor of 2027-01-08, par 19, threshold 7
    m . . . M . #
    . . . . . . .
    # # . . . . .
    l . . @ . . .
    . . . L P # #
    . . . . . . .
    # p . . . . .
    """
}

test "nor does any floor of the first 400 days" {
  set_time_limit(120s)
  summaries = List.filled_by(400, offset => summary(chamber_on(day(offset))))
  expect crc.crc32(0, summaries.join("\n")) == 2_459_874_899
}
