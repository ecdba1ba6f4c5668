import ./grid { Heading }
import ./temple { chambers }

// It opens the first chamber's door, after this many steps east and back.
fn win(detours: Int) -> Run {
  var run = Run(chambers[0])
  for _ in 0..detours {
    for heading in [Heading.east, Heading.west] { _ = run.take_step(heading) }
  }

  for heading in [Heading.east, Heading.east, Heading.west, Heading.west] {
    _ = run.take_step(heading)
  }

  run
}

test "the shortest run is collected once, and only for its own chamber" (detours: List<u8>) {
  var wins = Wins()
  for count in detours {
    run = win(count % 4)
    if run.attempt.room.is_door_open() { wins.add(run) }
  }

  shortest = detours.map(count => 4 + 2 * Int(count % 4)).min()
  expect wins.collect(chambers[1].key) is none
  expect wins.collect(chambers[0].key)?.attempt.steps == shortest
  expect wins.collect(chambers[0].key) is none
}
