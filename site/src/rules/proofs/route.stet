// Why a chamber is lost when no route is eventful: every walk stays on tiles that routes end at.
part of route

spec fn are_from(room: Room, routes: [Route]) -> Bool {
  routes.size > 0 and routes[0].steps.size == 0 and every route in routes { route.start() == room }
}

spec fn has_followed(routes: [Route], from: Route, heading: Heading) -> Bool {
  if from.is_quiet() and reached(from.start(), from.steps + [heading]) is some(room) {
    any route in routes { route.finish().explorer == room.explorer }
  }
}

// Each step from the end of the first `count` routes leads to a tile that has a route.
spec fn are_explored(routes: [Route], count: Int) -> Bool {
  every at, route in routes {
    if at < count {
      every heading: Heading { has_followed(routes, route, heading) }
    }
  }
}

proof fn stays_on_routes(start: Room, routes: [Route], steps: [Heading]) {
  require start.is_at_rest(), are_from(start, routes), are_explored(routes, routes.size)
  require every route in routes { route.is_quiet() }
  claim if reached(start, steps) is some(room) {
    any route in routes { route.finish() == room }
  }

  heading = steps.last() else return
  before = reached(start, steps[..steps.size - 1]) else return
  stays_on_routes(start, routes, steps[..steps.size - 1])
  at = routes.find_where(route => route.finish() == before) else never
  step_stays_on_routes(start, routes, routes[at], heading)
}

proof fn step_stays_on_routes(start: Room, routes: [Route], from: Route, heading: Heading) {
  require start.is_at_rest(),
    from.start() == start,
    from.is_quiet(),
    has_followed(routes, from, heading)
  require every route in routes { route.start() == start and route.is_quiet() }
  claim if step.outcome(from.finish(), heading) is some(room) {
    any route in routes { route.finish() == room }
  }

  room = step.outcome(from.finish(), heading) else return
  prove every to in routes {
    if to.finish().explorer == room.explorer { to.finish() == room }
  } by {
    one_tile_is_one_room(start, from, heading, to)
  }
}

proof fn one_tile_is_one_room(start: Room, from: Route, heading: Heading, to: Route) {
  require start.is_at_rest(),
    from.start() == start,
    to.start() == start,
    from.is_quiet(),
    to.is_quiet()
  claim if step.outcome(from.finish(), heading) is some(room)
      and room.explorer == to.finish().explorer {
    to.finish() == room
  }

  prove to.finish().is_at_rest()
}
