// What to tell a player who asks for help.
import ./grid { Heading }
import ./room { Room }
import ./route
import ./solver
import ./step
import ./way { Way, is_lost, is_shortest, opens, reached }

part proofs/hint

// `steps` only goes as far as the next slide, so that a hint doesn't give the whole chamber away.
pub type Hint = go(steps: List<Heading>, to_door: Int) | dead_end

// Its steps begin a shortest way, which is `to_door` steps long. Or else there's no way at all.
pub spec fn Hint.is_true_of(self, room: Room) -> Bool {
  :go(steps, to_door) = self else return is_lost(room)
  any whole: Way {
    is_shortest(room, whole.steps)
      and whole.steps.size == to_door
      and steps.size <= to_door
      and whole.steps[..steps.size] == steps
  }
}

pub fn for_room(room: Room) -> Hint {
  claim result.is_true_of(room)
  claim if result is :go(steps, _) and not room.is_solved() { steps.size > 0 }

  whole = solver.solve(room) else return :dead_end
  proof if whole.size > 0 { beginnings_are_clear(room, whole, 1) }
  :go(route.along(room, whole).steps, whole.size)
}

// A hint lasts for as long as it's followed.
pub fn Hint.after(self, heading: Heading) -> Hint? {
  claim (result is not none)
    == (self is :dead_end or (self is :go(steps, _) and steps.size > 1 and steps[0] == heading))
  claim every room: Room {
    if @is_true_of(room) and step.outcome(room, heading) is some(next) and result is some(hint) {
      hint.is_true_of(next)
    }
  } by {
    step_keeps_ways(room, heading)
  }

  :go(steps, to_door) = self else return :dead_end
  if steps.size > 1 and steps[0] == heading { :go(steps[1..], to_door - 1) } else { none }
}

// Whether to point out a dead end unasked. The small floors teach the game, so they always do. On
// the others that would spoil the puzzle, until nothing at all can be moved.
pub fn should_warn(room: Room) -> Bool {
  claim if result { is_lost(room) }
  claim if room.floor.radius <= 2 and is_lost(room) { result }

  if room.floor.radius <= 2 { solver.solve(room) is none } else { route.is_stuck(room) }
}
