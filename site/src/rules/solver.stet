// Finds the fewest steps that open the door.
import ./grid { Heading, Tile }
import ./room { Room }
import ./step { is_rearranged }
import ./way { Way, is_lost, is_shortest, opens, reached }

part proofs/solver

// A room that the search has reached, with the index of the visit before it and the step from
// there. `way` has all the steps from the start.
data Visit { room: Room, came_by: (Int, Heading)?, way: ProofOnly<List<Heading>> }

// Returns none if the door can't be opened from here. The search is breadth first, so the first way
// that it finds is a shortest one.
pub fn solve(start: Room) -> List<Heading>? {
  claim if result is some(steps) { is_shortest(start, steps) }
  claim (result is none) == is_lost(start)

  var visits: List<Visit> = [Visit { room: start, came_by: none, way: proof_only([]) }]
  var seen = Set.of([positions(start)])
  var index = 0
  while index < visits.size {
    invariant is_tree(start, visits), are_seen(visits, seen)
    invariant is_in_order(visits, index), are_explored(visits, index)

    if visits[index].room.is_door_open() {
      prove every other: Way {
        if opens(start, other.steps) { other.steps.size >= visits[index].way.size }
      } by {
        shorter_ways_are_explored(start, visits, index, other.steps)
      }

      return steps_to(visits, index)
    }

    for at, heading in Heading.all {
      invariant is_tree(start, visits), are_seen(visits, seen)
      invariant is_in_order(visits, index), are_explored(visits, index)
      invariant every tried in Heading.all[..at] { has_followed(visits, visits[index], tried) }

      room = step.outcome(visits[index].room, heading) else continue
      if seen.add(positions(room)) {
        spec way = visits[index].way + [heading]
        visits.push(Visit { room, came_by: (index, heading), way: proof_only(way) })
      } else {
        prove every visit in visits {
          if places(visit.room) == places(room) { visit.room == room }
        } by {
          places_tell_rooms_apart(start, visit.room, room)
        }
      }
    }

    index += 1
  }

  prove every other: Way { not opens(start, other.steps) } by {
    shorter_ways_are_explored(start, visits, index, other.steps)
  }

  none
}

pub fn positions(room: Room) -> List<Tile> {
  claim result == places(room)

  room.stones.map(stone => stone.tile) + [room.explorer]
}

fn steps_to(visits: [Visit], last: Int) -> List<Heading> {
  proved require 0 <= last < visits.size, are_linked(visits)
  claim result == visits[last].way

  var steps = List<Heading>(), index = last
  while visits[index].came_by is some((previous, heading)) {
    invariant 0 <= index < visits.size and visits[index].way + steps.reversed() == visits[last].way

    steps.push(heading)
    index = previous
  }

  steps.reversed()
}
