// Journeys of any number of glides. A way there says nothing about a way back.
import ./plot { Plot }
import ./wood { Wood, is_glide, keeps_or_grows_trees }

// Returns the trees on a route with the fewest glides, including both ends.
pub fn find_route(wood: Wood, from: Plot, to: Plot) -> List<Plot>? {
  claim if result is some(stops) { is_route(wood, stops, from, to) }
  claim if result is none { not has_route(wood, from, to) }

  // This is also the search's queue, since a Map keeps its entries in the order they were added.
  var routes = Map<Plot, List<Plot>>(), done = 0
  routes[from] = [from]
  while done < routes.size {
    // Every route so far is real, and each tree that's done has had all of its glides followed.
    invariant every end, stops in routes { is_route(wood, stops, from, end) }
    invariant every i in 0..done {
      routes.key_at(i) != to and has_landings(wood, routes, routes.key_at(i))
    }

    here = copy routes.key_at(done)
    if here == to { return routes[here] }
    add_landings(wood, edit routes, from, here)
    done += 1
  }

  prove every route: Route { not is_route(wood, route.stops, from, to) } by {
    no_way_out(wood, routes, route.stops, from, to)
  }

  none
}

// Extends the route to `here` by one glide, to each tree that has no route yet.
fn add_landings(wood: Wood, edit routes: Map<Plot, List<Plot>>, from: Plot, here: Plot) {
  require routes.has(here)
  proved require every end, stops in routes { is_route(wood, stops, from, end) }
  claim every end, stops in routes { is_route(wood, stops, from, end) }
  claim (old routes).keys().is_prefix_of(routes.keys())
  claim has_landings(wood, routes, here)

  for next, _ in wood.trees {
    invariant every tried, _ in wood.trees {
      if not _rest.has(tried) and is_glide(wood, here, tried) { routes.has(tried) }
    }

    if wood.can_glide(here, next) and not routes.has(next) { routes[next] = routes[here] + [next] }
  }
}

pub fn can_reach(wood: Wood, from: Plot, to: Plot) -> Bool {
  claim result == has_route(wood, from, to)

  stops = find_route(wood, from, to) else return false
  proof route_exists(wood, Route { stops }, from, to)
  true
}

pub fn can_reach_and_return(wood: Wood, home: Plot, goal: Plot) -> Bool {
  claim result == has_round_trip(wood, home, goal)

  can_reach(wood, home, goal) and can_reach(wood, goal, home)
}

pub spec fn is_route(wood: Wood, stops: [Plot], from: Plot, to: Plot) -> Bool {
  stops.first() == from
    and stops.last() == to
    and every i in 1..stops.size { is_glide(wood, stops[i - 1], stops[i]) }
}

// Unlike a List in code, this has no limit on its size, so a route can always take one more glide.
pub spec data Route { stops: List<Plot> }

pub spec fn has_route(wood: Wood, from: Plot, to: Plot) -> Bool {
  any route: Route { is_route(wood, route.stops, from, to) }
}

pub spec fn has_round_trip(wood: Wood, home: Plot, goal: Plot) -> Bool {
  has_route(wood, home, goal) and has_route(wood, goal, home)
}

pub proof fn route_exists(wood: Wood, route: Route, from: Plot, to: Plot) {
  require is_route(wood, route.stops, from, to)
  claim has_route(wood, from, to)
}

// A route is only lost with a tree.
pub proof fn routes_are_kept(before: Wood, after: Wood) {
  require keeps_or_grows_trees(before, after)
  claim every from: Plot {
    every to: Plot {
      if has_route(before, from, to) { has_route(after, from, to) }
    }
  }

  prove every from: Plot {
    every to: Plot {
      if is_glide(before, from, to) { is_glide(after, from, to) }
    }
  }
}

spec fn has_landings(wood: Wood, routes: Map<Plot, List<Plot>>, launch: Plot) -> Bool {
  every landing: Plot {
    if is_glide(wood, launch, landing) { routes.has(landing) }
  }
}

// If no single glide leaves the trees that were found, then no route does.
proof fn no_way_out(
  wood: Wood,
  routes: Map<Plot, List<Plot>>,
  stops: [Plot],
  from: Plot,
  to: Plot,
) {
  require routes.has(from), every launch, _ in routes { has_landings(wood, routes, launch) }
  claim if is_route(wood, stops, from, to) { routes.has(to) }

  if stops.size > 1 {
    no_way_out(wood, routes, stops[..stops.size - 1], from, stops[stops.size - 2])
  }
}
