// Why the search finds a shortest way, and misses none.
part of solver

pub spec fn places(room: Room) -> [Tile] { room.stones.map(stone => stone.tile) + [room.explorer] }

// Going back by `came_by` spells out each visit's way.
spec fn are_linked(visits: [Visit]) -> Bool {
  every at, visit in visits {
    if visit.came_by is some((previous, heading)) {
      0 <= previous < at and visit.way == visits[previous].way + [heading]
    } else {
      visit.way.size == 0
    }
  }
}

// Each visit's way really leads to its room.
spec fn is_tree(start: Room, visits: [Visit]) -> Bool {
  visits.size > 0
    and visits[0].room == start
    and visits[0].way.size == 0
    and are_linked(visits)
    and every visit in visits {
      reached(start, visit.way) == visit.room and is_rearranged(start, visit.room)
    }
}

// No room is passed over as seen unless it has a visit.
spec fn are_seen(visits: [Visit], seen: Set<List<Tile>>) -> Bool {
  every key in seen {
    any visit in visits { places(visit.room) == key }
  }
}

// The ways never get shorter, and those that are waiting differ by a step at most.
spec fn is_in_order(visits: [Visit], next: Int) -> Bool {
  every later in 0..visits.size {
    every earlier in 0..later {
      visits[earlier].way.size <= visits[later].way.size
        and (earlier < next or visits[later].way.size <= visits[earlier].way.size + 1)
    }
  }
}

spec fn has_within(visits: [Visit], room: Room, steps: Int) -> Bool {
  any visit in visits { visit.room == room and visit.way.size <= steps }
}

spec fn has_followed(visits: [Visit], from: Visit, heading: Heading) -> Bool {
  if step.outcome(from.room, heading) is some(room) { has_within(visits, room, from.way.size + 1) }
}

// The first `count` visits have a shut door, and each step from them leads to a visit.
spec fn are_explored(visits: [Visit], count: Int) -> Bool {
  every at, visit in visits {
    if at < count {
      not visit.room.is_solved() and every heading: Heading { has_followed(visits, visit, heading) }
    }
  }
}

pub proof fn places_tell_rooms_apart(start: Room, a: Room, b: Room) {
  require is_rearranged(start, a), is_rearranged(start, b), places(a) == places(b)
  claim a == b
}

// A way that's shorter than the next visit's ends in a room that's been explored. When there's no
// next visit, every way does.
proof fn shorter_ways_are_explored(start: Room, visits: [Visit], next: Int, steps: [Heading]) {
  require 0 <= next <= visits.size
  require is_tree(start, visits), is_in_order(visits, next), are_explored(visits, next)
  claim if reached(start, steps) is some(room)
      and (next == visits.size or steps.size < visits[next].way.size) {
    any at in 0..next {
      visits[at].room == room and visits[at].way.size <= steps.size
    }
  }

  if steps.size > 0 {
    shorter_ways_are_explored(start, visits, next, steps[..steps.size - 1])
  }
}
