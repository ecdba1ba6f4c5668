// Finds all that play can lead to, for judging a built chamber.
import ./grid { Heading, Tile }
import ./room { Room }
import ./solver
import ./step { is_rearranged }
import ./way { Way, reached }

part proofs/survey

// Some series of steps leads there, and the door is shut until the last of them.
pub spec fn is_playable(start: Room, room: Room) -> Bool {
  any way: Way { plays_to(start, way.steps, room) }
}

// These are all different, and play can reach each one.
pub spec fn are_positions(start: Room, rooms: [Room]) -> Bool {
  (every room in rooms { is_playable(start, room) and is_rearranged(start, room) })
    and every later in 0..rooms.size {
      every earlier in 0..later { rooms[earlier] != rooms[later] }
    }
}

// They're all the positions that play can reach.
pub spec fn is_survey(start: Room, rooms: [Room]) -> Bool {
  are_positions(start, rooms) and every room: Room {
    if is_playable(start, room) { rooms.has(room) }
  }
}

spec data Rooms { list: List<Room> }

pub spec fn has_more_positions(start: Room, most: Int) -> Bool {
  any rooms: Rooms { are_positions(start, rooms.list) and rooms.list.size > most }
}

pub spec fn has_few_positions(start: Room, most: Int) -> Bool {
  any rooms: Rooms { is_survey(start, rooms.list) and rooms.list.size <= most }
}

// Every position at rest that play can reach, counting the start, or none if there are more than
// `most`.
pub fn reachable(start: Room, most: Int) -> List<Room>? {
  claim if result is some(rooms) {
    is_survey(start, rooms) and rooms.size <= most
  } else {
    has_more_positions(start, most)
  }

  var rooms: List<Room> = [start]
  var seen = Set.of([solver.positions(start)])
  var index = 0
  prove plays_to(start, Way { steps: [] }.steps, start)
  while index < rooms.size {
    invariant 0 <= index <= rooms.size and rooms.size > 0 and rooms[0] == start
    invariant index == 0 or index <= most
    invariant are_positions(start, rooms), are_seen(rooms, seen), are_explored(rooms, index)

    if rooms.size > most {
      prove are_positions(start, Rooms { list: rooms }.list)
      return none
    }

    if not rooms[index].is_door_open() {
      for at, heading in Heading.all {
        invariant index < rooms.size and rooms[0] == start and not rooms[index].is_solved()
        invariant are_positions(start, rooms), are_seen(rooms, seen), are_explored(rooms, index)
        invariant every tried in Heading.all[..at] { has_followed(rooms, rooms[index], tried) }

        room = step.outcome(rooms[index], heading) else continue
        proof play_goes_on(start, rooms[index], heading)
        if seen.add(solver.positions(room)) {
          rooms.push(room)
        } else {
          prove every other in rooms {
            if solver.places(other) == solver.places(room) { other == room }
          } by {
            solver.places_tell_rooms_apart(start, other, room)
          }
        }
      }
    }

    index += 1
  }

  prove every way: Way {
    every room: Room {
      if plays_to(start, way.steps, room) { rooms.has(room) }
    }
  } by {
    play_stays_within(start, rooms, way.steps)
  }

  rooms
}
