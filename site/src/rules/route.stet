// Walks of several steps, in which only the last step may move a stone.
import ./grid { Heading, Tile }
import ./room { Room }
import ./step

// `moments` has the room at the start, and then at every moment of every step.
pub type Route { pub readonly steps: List<Heading>, pub readonly moments: List<Room> }
  claim @moments.size > 0

fn Route.new(start: Room) -> Route { Route { steps: [], moments: [start] } }

pub fn Route.end(self) -> Room { @moments[@moments.size - 1] }

// Whether it moves a stone or opens the door, either of which ends a route.
fn Route.is_eventful(self) -> Bool { @end().stones != @moments[0].stones or @end().is_door_open() }

fn Route.then(self, heading: Heading) -> Route? {
  moments = step.play(@end(), heading)
  if @is_eventful() or moments.is_empty() { return none }
  Route { steps: copy @steps + [heading], moments: copy @moments + moments }
}

// The shortest route to each tile that has one, nearest first.
fn all_from(room: Room) -> List<Route> {
  var routes: List<Route> = [Route(room)]
  var index = 0
  while index < routes.size {
    for heading in Heading.all {
      route = routes[index].then(heading) else continue
      tile = route.end().explorer
      if not routes.any(other => other.end().explorer == tile) { routes.push(route) }
    }

    index += 1
  }

  routes
}

// Goes to the target, or as near as it can get before a stone would slide. It's none if the target
// isn't free, or if no step would get any nearer.
pub fn toward(room: Room, target: Tile) -> Route? {
  if not room.is_free(target) { return none }
  nearest = try all_from(room).min_by(route => route.end().explorer.steps_to(target))
  if nearest.steps.is_empty() { none } else { nearest }
}

// Takes these steps, up to the first that moves a stone.
pub fn along(room: Room, steps: [Heading]) -> Route {
  var route = Route(room)
  for heading in steps { route = route.then(heading) else break }
  route
}

// Whether it's plain that the chamber is lost, since no walk moves a stone or opens the door.
pub fn is_stuck(room: Room) -> Bool { not all_from(room).any(route => route.is_eventful()) }
