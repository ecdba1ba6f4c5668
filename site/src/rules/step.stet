// One step by the explorer, and all that it sets off.
import ./grid { Heading }
import ./room { Room, has_slid }

// Returns the room just after the step, and then after each tile that the stones slide, until they
// come to rest. It's empty if the step can't be taken.
pub fn play(room: Room, heading: Heading) -> List<Room> {
  claim result.is_empty() == not room.is_free(room.explorer.next(heading))
  claim if result.first() is some(first) { first.stones == room.stones }
  claim every moment in result {
    moment.explorer == room.explorer.next(heading) and moment.floor == room.floor
  }

  claim every index in 1..result.size { slides_to(result[index - 1], result[index]) }
  claim if result.last() is some(last) { last.is_at_rest() }
  claim terminates

  // Whatever else happens, the player never loses a stone, or one that they've already seated.
  claim every moment in result { keeps_stones(room, moment) }

  var now = copy room
  if not now.walk(heading) { return [] }
  var moments: List<Room> = [now]
  while now.slide() {
    invariant moments.last() == now and moments[0].stones == room.stones

    // A slide only ever steepens the floor, and that can't go on once everything is at the rim.
    decreases 40 + 24 * now.stones.size - now.steepness()

    moments.push(now)
  }

  moments
}

// The room once all is at rest, or none if the step can't be taken.
pub fn outcome(room: Room, heading: Heading) -> Room? {
  claim result == play(room, heading).last()
  claim if result is some(after) { is_rearranged(room, after) and after.is_at_rest() }
  claim if result is some(after) { after.explorer == room.explorer.next(heading) }
  claim (result is none) == not room.is_free(room.explorer.next(heading))

  // A step moves no stone if it leads to where the floor would be at rest.
  claim every calm: Room {
    if result is some(after)
        and calm.is_at_rest()
        and is_walked(room, calm)
        and calm.explorer == after.explorer {
      after == calm
    }
  }

  var moments = play(room, heading)
  moments.pop()
}

// Only the explorer's place can differ.
pub spec fn is_walked(before: Room, after: Room) -> Bool {
  after.floor == before.floor and after.stones == before.stones
}

// Only the places of the explorer and the stones can differ.
pub spec fn is_rearranged(before: Room, after: Room) -> Bool {
  after.floor == before.floor and keeps_stones(before, after)
}

spec fn slides_to(before: Room, after: Room) -> Bool {
  before.downhill() is some(heading)
    and before.lean().toward(heading) > before.floor.threshold
    and has_slid(before, after, heading)
}

spec fn keeps_stones(before: Room, after: Room) -> Bool {
  after.stones.size == before.stones.size and every index, stone in before.stones {
    after.stones[index].symbol == stone.symbol
      and after.stones[index].carving == stone.carving
      and (if stone.tile == stone.carving { after.stones[index].tile == stone.carving })
  }
}
