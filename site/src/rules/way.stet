// The words that claims use for a series of steps, and for what can be done from a room.
import ./grid { Heading }
import ./room { Room }
import ./step

// The room that these steps lead to, or none if one of them is blocked.
pub spec fn reached(start: Room, steps: [Heading]) -> Room? {
  claim if result is some(room) {
    room.floor == start.floor and (steps.size == 0 or room.is_at_rest())
  }

  last = steps.last() else return start
  step.outcome(try reached(start, steps[..steps.size - 1]), last)
}

pub spec fn opens(start: Room, steps: [Heading]) -> Bool {
  reached(start, steps) is some(room) and room.is_solved()
}

// None of these steps is blocked, and the door has been shut all along.
pub spec fn is_under_way(start: Room, steps: [Heading]) -> Bool {
  every count in 0..=steps.size {
    reached(start, steps[..count]) is some(room) and not room.is_solved()
  }
}

// A series of steps of any length, even one that wouldn't fit in a List.
pub spec data Way { steps: List<Heading> }

// These steps open the door, and nobody could take fewer.
pub spec fn is_shortest(start: Room, steps: [Heading]) -> Bool {
  opens(start, steps) and every other: Way {
    if opens(start, other.steps) { other.steps.size >= steps.size }
  }
}

pub spec fn is_fewest(start: Room, count: Int) -> Bool {
  any way: Way { is_shortest(start, way.steps) and way.steps.size == count }
}

// The door can't be opened from here.
pub spec fn is_lost(room: Room) -> Bool {
  every way: Way { not opens(room, way.steps) }
}
