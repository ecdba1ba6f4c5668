import random
import ./model { World, world_of }
import ./temple { chambers }

fn walked(chamber: Int, steps: [Heading]) -> Run {
  var run = Run(chambers[chamber])
  for heading in steps { _ = run.take_step(heading) }
  run
}

test "steps, undos, restarts and rewinds agree with a plain list of what happened" (seed: Int) {
  var rng = random.new(seed)
  chamber = chambers[rng.below(11)]
  var run = Run(chamber)

  // Each world that Undo can reach, with its count of steps. The last is the one being played.
  var trail: List<(World, Int)> = [(world_of(chamber.start), 0)]
  for _ in 0..60 {
    (world, steps) = copy trail[trail.size - 1]
    match rng.below(20) {
      0 | 1 => {
        run.undo()
        if trail.size > 1 { trail.pop() }
      }
      2 => {
        run.restart()
        if steps > 0 { trail.push((world_of(chamber.start), 0)) }
      }
      3 | 4 => {
        run.rewind()
        while trail[trail.size - 1].0.fewest_steps() is none { trail.pop() }
      }
      5..=7 => run.ask_for_hint()
      else => {
        heading = Heading.all[rng.below(4)]
        _ = run.take_step(heading)
        if not world.is_won() and world.moments(heading).last() is some(next) {
          trail.push((next, steps + 1))
        }
      }
    }

    expect (world_of(run.attempt.room), run.attempt.steps) == trail[trail.size - 1]
    expect run.can_undo() == (trail.size > 1)
    again = Run.replay(chamber, run.way())
    expect again.map(it => (world_of(it.attempt.room), it.attempt.steps))
      == if trail[trail.size - 1].0.is_won() { none } else { trail.last() }
    if run.hint is some(given) {
      to_door = if given is :go(_, count) { some(count) } else { none }
      expect to_door == trail[trail.size - 1].0.fewest_steps()
    }
  }
}

fn pacing(count: Int) -> List<Heading> {
  List.filled_by(count, at => if at % 2 == 0 { Heading.east } else { Heading.west })
}

test "the last thousand steps can be taken back" {
  var run = walked(0, pacing(1002))
  while run.undo() {}
  expect run.attempt.steps == 2
}

test "a rewind goes to the start if the step that lost the chamber has been forgotten" {
  (paces, rewound) = each((998, 2), (1000, 0))
  var run = walked(3, [Heading.east, :east, :south] + pacing(paces + 1)[1..])
  expect run.attempt.steps == 3 + paces and solver.solve(run.attempt.room) is none
  run.rewind()
  expect run.attempt.steps == rewound and solver.solve(run.attempt.room) is not none
}

test "a replayed run can be taken back a step at a time, for a thousand steps" {
  var run = Run.replay(chambers[0], pacing(1002)) else panic("it wasn't replayed")
  for count in reverse 2..1002 { expect run.undo() and run.way() == pacing(count) }
  expect not run.can_undo()
}

test "steps aren't replayed if one is blocked, or opens the door even in passing" {
  expect Run.replay(chambers[0], [:east, :east, :west]) is not none
  expect Run.replay(chambers[0], [:east, :east, :east, :west]) is none
  expect Run.replay(chambers[0], [:east, :east, :west, :west]) is none
  expect Run.replay(chambers[0], [:east, :east, :west, :west, :south]) is none
}
