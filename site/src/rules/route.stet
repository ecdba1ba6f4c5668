// Walks of several steps, in which only the last step may move a stone.
import ./grid { Heading, Tile }
import ./room { Room }
import ./step { is_walked }
import ./way { Way, is_lost, opens, reached }

part proofs/route

// `moments` has the room at the start, and then at every moment of every step.
pub type Route { pub readonly steps: List<Heading>, pub readonly moments: List<Room> }
  claim @moments.size > 0

  // It ends just where the explorer would, by taking its steps.
  claim reached(@moments[0], @steps) == @moments[@moments.size - 1]

  // Until its last step, no stone has moved and the door is shut.
  claim every count in 0..@steps.size {
    reached(@moments[0], @steps[..count]) is some(room) and is_quiet_walk(@moments[0], room)
  }

pub spec fn Route.start(self) -> Room { @moments[0] }

pub spec fn Route.finish(self) -> Room { @moments[@moments.size - 1] }

spec fn Route.is_quiet(self) -> Bool { is_quiet_walk(@start(), @finish()) }

spec fn is_quiet_walk(start: Room, now: Room) -> Bool {
  now.stones == start.stones and not now.is_solved()
}

fn Route.new(start: Room) -> Route { Route { steps: [], moments: [start] } }

pub fn Route.end(self) -> Room { @moments[@moments.size - 1] }

// Whether it moves a stone or opens the door, either of which ends a route.
fn Route.is_eventful(self) -> Bool {
  claim result == not @is_quiet()

  @end().stones != @moments[0].stones or @end().is_door_open()
}

fn Route.then(self, heading: Heading) -> Route? {
  claim (result is not none) == (@is_quiet() and reached(@start(), @steps + [heading]) is not none)
  claim if result is some(route) {
    route.start() == @start() and route.steps == @steps + [heading]
  }

  moments = step.play(@end(), heading)
  if @is_eventful() or moments.is_empty() { return none }
  Route { steps: copy @steps + [heading], moments: copy @moments + moments }
}

// The shortest route to each tile that has one, nearest first.
fn all_from(room: Room) -> List<Route> {
  claim are_from(room, result) and are_explored(result, result.size)

  var routes: List<Route> = [Route(room)]
  var index = 0
  while index < routes.size {
    invariant 0 <= index <= routes.size, are_from(room, routes), are_explored(routes, index)

    for at, heading in Heading.all {
      invariant index < routes.size, are_from(room, routes), are_explored(routes, index)
      invariant every tried in Heading.all[..at] { has_followed(routes, routes[index], tried) }

      route = routes[index].then(heading) else continue
      tile = route.end().explorer
      if not routes.any(other => other.end().explorer == tile) { routes.push(route) }
    }

    index += 1
  }

  routes
}

// Goes to the target, or as near as it can get before a stone would slide. It's none if the target
// isn't free, or if no step would get any nearer.
pub fn toward(room: Room, target: Tile) -> Route? {
  claim if result is some(route) { route.start() == room and route.steps.size > 0 }

  if not room.is_free(target) { return none }
  nearest = try all_from(room).min_by(route => route.end().explorer.steps_to(target))
  if nearest.steps.is_empty() { none } else { nearest }
}

// Takes these steps, up to the first that moves a stone.
pub fn along(room: Room, steps: [Heading]) -> Route {
  claim result.start() == room
  claim result.steps.size <= steps.size and result.steps == steps[..result.steps.size]
  claim if result.steps.size < steps.size {
    not result.is_quiet() or reached(room, steps[..result.steps.size + 1]) is none
  }

  var route = Route(room)
  for at, heading in steps {
    invariant route.start() == room and route.steps == steps[..at]

    route = route.then(heading) else break
  }

  route
}

// Whether it's plain that the chamber is lost, since no walk moves a stone or opens the door.
pub fn is_stuck(room: Room) -> Bool {
  claim if result { is_lost(room) }

  if room.downhill() is not none { return false }
  routes = all_from(room)
  if routes.any(route => route.is_eventful()) { return false }
  prove every way: Way { not opens(room, way.steps) } by {
    stays_on_routes(room, routes, way.steps)
  }

  true
}
