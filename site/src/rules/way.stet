// The words that claims use for a series of steps, and for what can be done from a room.
import ./grid { Heading }
import ./room { Room }
import ./step

// The room that these steps lead to, or none if one of them is blocked.
pub spec fn reached(start: Room, steps: [Heading]) -> Room? {
  last = steps.last() else return start
  step.outcome(try reached(start, steps[..steps.size - 1]), last)
}

pub spec fn opens(start: Room, steps: [Heading]) -> Bool {
  reached(start, steps) is some(room) and room.is_solved()
}

// The door can be opened in this many steps, and nobody could take fewer.
pub spec fn is_fewest(start: Room, count: Int) -> Bool {
  (any steps: List<Heading> { opens(start, steps) and steps.size == count })
    and every steps: List<Heading> {
      if opens(start, steps) { steps.size >= count }
    }
}

// The door can't be opened from here.
pub spec fn is_lost(room: Room) -> Bool {
  every steps: List<Heading> { not opens(room, steps) }
}
