// Finds the fewest steps that open the door.
import ./grid { Heading, Tile }
import ./room { Room }
import ./step

// A room that the search has reached, with the index of the visit before it and the step from
// there.
data Visit { room: Room, came_by: (Int, Heading)? }

// Returns none if the door can't be opened from here. The search is breadth first, so the first way
// that it finds is a shortest one.
pub fn solve(start: Room) -> List<Heading>? {
  var visits: List<Visit> = [Visit { room: start, came_by: none }]
  var seen = Set.of([positions(start)])
  var index = 0
  while index < visits.size {
    if visits[index].room.is_door_open() { return steps_to(visits, index) }
    for heading in Heading.all {
      room = step.outcome(visits[index].room, heading) else continue
      if seen.add(positions(room)) { visits.push(Visit { room, came_by: (index, heading) }) }
    }

    index += 1
  }

  none
}

fn positions(room: Room) -> List<Tile> { room.stones.map(stone => stone.tile) + [room.explorer] }

fn steps_to(visits: [Visit], last: Int) -> List<Heading> {
  var steps = List<Heading>(), index = last
  while visits[index].came_by is some((previous, heading)) {
    steps.push(heading)
    index = previous
  }

  steps.reversed()
}
