// What to tell a player who asks for help.
import ./grid { Heading }
import ./room { Room }
import ./route
import ./solver

// `steps` only goes as far as the next slide, so that a hint doesn't give the whole chamber away.
pub type Hint = go(steps: List<Heading>, to_door: Int) | dead_end

pub fn for_room(room: Room) -> Hint {
  way = solver.solve(room) else return :dead_end
  :go(route.along(room, way).steps, way.size)
}

// A hint lasts for as long as it's followed.
pub fn Hint.after(self, heading: Heading) -> Hint? {
  :go(steps, to_door) = self else return :dead_end
  if steps.size > 1 and steps[0] == heading { :go(steps[1..], to_door - 1) } else { none }
}

// Whether to point out a dead end unasked. The small floors teach the game, so they always do. On
// the others that would spoil the puzzle, until nothing at all can be moved.
pub fn should_warn(room: Room) -> Bool {
  if room.floor.radius <= 2 { solver.solve(room) is none } else { route.is_stuck(room) }
}
