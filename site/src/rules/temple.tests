import ./model { world_of }
import ./solver
import ./step

test "every chamber's door opens in its par, and in no fewer steps" {
  chamber = chambers[each(0..16)]
  steps = solver.solve(chamber.start) else panic("{chamber.key} can't be solved")
  expect steps.size == chamber.par

  var room = copy chamber.start
  for heading in steps {
    expect not room.is_door_open()
    room = step.outcome(room, heading) else panic("a step is blocked")
  }

  expect room.is_door_open()
}

test "a plain model, with a search of its own, finds the same pars" {
  set_time_limit(120s)
  for chamber in chambers { expect world_of(chamber.start).fewest_steps() == chamber.par }
}

test "every chamber begins untipped, with all of its stones loose" {
  for chamber in chambers {
    expect chamber.start.lean().is_within(chamber.start.floor.threshold)
    expect not chamber.start.stones.any(stone => stone.is_locked())
  }
}

// Records are saved under these keys.
test "the sixteen chambers have different keys" {
  expect chambers.size == 16 and Set.of(chambers.map(chamber => chamber.key)).size == 16
}

// A record is kept under its chamber's key, and earns its stars against that chamber's par.
test "the keys and the pars are the ones that players' records were set under" {
  expect chambers.map(chamber => "{chamber.key} {chamber.par}") == [
    "The First Step 4",
    "Two Slopes 8",
    "Counterweight 8",
    "Sun and Moon 8",
    "The Doorstop 11",
    "The Swing 9",
    "Single File 12",
    "The Long Hall 14",
    "Dead Weight 15",
    "The Watchers 19",
    "Tight Fit 20",
    "Three Winds 18",
    "Outweighed 24",
    "Procession 28",
    "Colonnade 31",
    "The Sanctum 36",
  ]
}
