// Finds all that play can lead to, for judging a built chamber.
import ./grid { Heading, Tile }
import ./room { Room }
import ./solver
import ./step

// Every position at rest that play can reach, counting the start, or none if there are more than
// `most`. Play ends at an open door.
pub fn reachable(start: Room, most: Int) -> List<Room>? {
  var rooms: List<Room> = [start]
  var seen = Set.of([solver.positions(start)])
  var index = 0
  while index < rooms.size {
    if rooms.size > most { return none }
    if not rooms[index].is_door_open() {
      for heading in Heading.all {
        room = step.outcome(rooms[index], heading) else continue
        if seen.add(solver.positions(room)) { rooms.push(room) }
      }
    }

    index += 1
  }

  rooms
}
