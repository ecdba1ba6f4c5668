// Why a hint stays true as it's followed.
part of hint

proof fn beginnings_are_clear(start: Room, steps: [Heading], count: Int) {
  require 0 <= count <= steps.size, reached(start, steps) is not none
  claim reached(start, steps[..count]) is not none

  if count < steps.size { beginnings_are_clear(start, steps[..steps.size - 1], count) }
}

proof fn first_step_splits(start: Room, steps: [Heading]) {
  require steps.size > 0
  claim reached(start, steps)
    == if step.outcome(start, steps[0]) is some(next) { reached(next, steps[1..]) } else { none }

  if steps.size > 1 { first_step_splits(start, steps[..steps.size - 1]) }
}

// No step leads out of a dead end, and the rest of a shortest way is a shortest way.
proof fn step_keeps_ways(room: Room, heading: Heading) {
  claim if step.outcome(room, heading) is some(next) and is_lost(room) { is_lost(next) }
  claim every whole: Way {
    if step.outcome(room, heading) is some(next)
        and is_shortest(room, whole.steps)
        and whole.steps.first() == heading {
      is_shortest(next, Way { steps: whole.steps[1..] }.steps)
    }
  } by {
    first_step_splits(room, whole.steps)
  }

  next = step.outcome(room, heading) else return
  prove every rest: Way {
    opens(next, rest.steps) == opens(room, Way { steps: [heading] + rest.steps }.steps)
  }
}
