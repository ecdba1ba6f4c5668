import ./model { world_of }
import ./solver
import ./step

test "every chamber's door opens in its par, and in no fewer steps" {
  chamber = chambers[each(0..16)]
  steps = solver.solve(chamber.start) else panic("{chamber.name} can't be solved")
  expect steps.size == chamber.par

  var room = copy chamber.start
  for heading in steps {
    expect not room.is_door_open()
    room = step.outcome(room, heading) else panic("a step is blocked")
  }

  expect room.is_door_open()
}

test "a plain model, with a search of its own, finds the same pars" {
  set_time_limit(120s)
  for chamber in chambers { expect world_of(chamber.start).fewest_steps() == chamber.par }
}

test "every chamber begins untipped, with all of its stones loose" {
  for chamber in chambers {
    expect chamber.start.lean().is_within(chamber.start.floor.threshold)
    expect not chamber.start.stones.any(stone => stone.is_locked())
  }
}

// Records are saved under these names.
test "the sixteen chambers have different names" {
  expect chambers.size == 16 and Set.of(chambers.map(chamber => chamber.name)).size == 16
}
