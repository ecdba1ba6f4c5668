// Why the survey finds each position once, and misses none.
part of survey

spec fn plays_to(start: Room, steps: [Heading], room: Room) -> Bool {
  reached(start, steps) == room and every count in 0..steps.size {
    reached(start, steps[..count]) is some(earlier) and not earlier.is_solved()
  }
}

spec fn are_seen(rooms: [Room], seen: Set<List<Tile>>) -> Bool {
  (every room in rooms { seen.has(solver.places(room)) }) and every key in seen {
    any room in rooms { solver.places(room) == key }
  }
}

spec fn has_followed(rooms: [Room], from: Room, heading: Heading) -> Bool {
  if step.outcome(from, heading) is some(room) { rooms.has(room) }
}

// Each step from the first `count` rooms leads to one of the rooms, unless its door is open.
spec fn are_explored(rooms: [Room], count: Int) -> Bool {
  every at, room in rooms {
    if at < count and not room.is_solved() {
      every heading: Heading { has_followed(rooms, room, heading) }
    }
  }
}

proof fn play_goes_on(start: Room, room: Room, heading: Heading) {
  require is_playable(start, room), not room.is_solved()
  claim if step.outcome(room, heading) is some(next) { is_playable(start, next) }

  next = step.outcome(room, heading) else return
  prove every way: Way {
    if plays_to(start, way.steps, room) {
      plays_to(start, Way { steps: way.steps + [heading] }.steps, next)
    }
  }
}

proof fn play_stays_within(start: Room, rooms: [Room], steps: [Heading]) {
  require rooms.has(start), are_explored(rooms, rooms.size)
  claim if reached(start, steps) is some(room) and plays_to(start, steps, room) { rooms.has(room) }

  if steps.size > 0 { play_stays_within(start, rooms, steps[..steps.size - 1]) }
}
