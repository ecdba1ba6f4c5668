import ./step
import ./temple { chambers }

test "a hint goes as far as the next slide, and shrinks as it's followed" {
  hint = for_room(chambers[0].start)
  expect hint == :go([:east, :east], 4)
  expect hint.after(:east) == Hint.go([:east], 3)
  expect hint.after(:east)?.after(:east) is none
  expect hint.after(:south) is none
}

test "following hints opens every door in its par" {
  chamber = chambers[each(0..16)]
  var room = copy chamber.start, taken = 0
  while not room.is_door_open() {
    :go(steps, to_door) = for_room(room) else panic("a hint led to a dead end")
    expect taken + to_door == chamber.par and not should_warn(room)
    for heading in steps {
      room = step.outcome(room, heading) else panic("a step is blocked")
    }

    taken += steps.size
  }

  expect taken == chamber.par
}

test "a warning is only given when there really is no way out" (wandering: List<Heading>) {
  var room = copy chambers[each(2, 8, 12)].start
  for heading in wandering { room = step.outcome(room, heading) else room }
  if should_warn(room) { expect for_room(room) == :dead_end }
}
