// Finds all the trees that have a route from one tree, or to it, in a single search. A cruise asks
// that tens of thousands of times, so this works on grids, and keeps no routes.
import ./plot { Plot, column_count, row_count, spacing }
import ./routes { Route, has_round_trip, has_route, is_route, route_exists }
import ./wood { Wood, is_glide }

const longest_glide = 3  // In plots, along a row or a column, from the tallest tree that can grow.

pub type Direction = outward | homeward

pub type Area { grid: [[Bool; row_count]; column_count] = [[false; row_count]; column_count] }

// The height of each plot's tree, or 0 if it has none.
type PlotHeight = u8 where it <= 32
type Heights = [[PlotHeight; row_count]; column_count]

pub fn Area.has(self, plot: Plot) -> Bool { @grid[plot.column][plot.row] }

fn Area.add(edit self, plot: Plot) { @grid[plot.column][plot.row] = true }

// Returns where a squirrel can get to from `home`, and back.
pub fn home_range(wood: Wood, home: Plot) -> Area {
  claim every plot: Plot { result.has(plot) == has_round_trip(wood, home, plot) }

  outward = linked_area(wood, home, :outward)
  homeward = linked_area(wood, home, :homeward)
  var range = Area {}
  for column in 0..column_count {
    for row in 0..row_count {
      range.grid[column][row] = outward.grid[column][row] and homeward.grid[column][row]
    }
  }

  range
}

// Returns where a squirrel can get to from `home`, or else where it can get home from.
pub fn linked_area(wood: Wood, home: Plot, direction: Direction) -> Area {
  claim every plot: Plot { result.has(plot) == is_linked(wood, home, plot, direction) }

  heights = heights_of(wood)
  prove every here: Plot {
    every next: Plot {
      can_step(heights, here, next, direction) == is_step(wood, here, next, direction)
    }
  }

  var area = Area {}, waiting: List<Plot> = [home]
  area.add(home)
  proof route_exists(wood, Route { stops: [home] }, home, home)
  while waiting.pop() is some(here) {
    // Every tree so far is linked, and each one that isn't waiting has had its glides followed.
    invariant area.has(home) and every plot in waiting { area.has(plot) }
    invariant every plot: Plot {
      if area.has(plot) { is_linked(wood, home, plot, direction) }
    }

    invariant every plot: Plot {
      if area.has(plot) { waiting.has(plot) or has_steps(wood, area, plot, direction) }
    }

    prove every next: Plot {
      if is_step(wood, here, next, direction) { is_linked(wood, home, next, direction) }
    } by {
      one_more_step(wood, home, here, next, direction)
    }

    spread(heights, here, direction, edit area, edit waiting)
  }

  prove every plot: Plot {
    every route: Route {
      if is_link(wood, route.stops, home, plot, direction) { area.has(plot) }
    }
  } by {
    no_way_out(wood, area, route.stops, home, plot, direction)
  }

  area
}

// Adds the trees that are one glide from `here`. Those that are new wait for their own turn.
fn spread(
  heights: Heights,
  here: Plot,
  direction: Direction,
  edit area: Area,
  edit waiting: List<Plot>,
) {
  claim every plot: Plot {
    area.has(plot) == ((old area).has(plot) or can_step(heights, here, plot, direction))
  }

  claim every plot: Plot {
    waiting.has(plot) == ((old waiting).has(plot) or (area.has(plot) and not (old area).has(plot)))
  }

  column_end = min(here.column + longest_glide + 1, column_count)
  row_end = min(here.row + longest_glide + 1, row_count)
  for column in max(here.column - longest_glide, 0)..column_end {
    for row in max(here.row - longest_glide, 0)..row_end {
      invariant every plot: Plot {
        area.has(plot)
          == ((old area).has(plot)
            or ((plot.column < column or (plot.column == column and plot.row < row))
              and can_step(heights, here, plot, direction)))
      }

      next = Plot { column, row }
      if not area.has(next) and can_step(heights, here, next, direction) {
        area.add(next)
        waiting.push(next)
      }
    }
  }
}

fn heights_of(wood: Wood) -> Heights {
  claim every plot: Plot { result[plot.column][plot.row] == height_at(wood, plot) }

  var heights: Heights = [[0; row_count]; column_count]
  for plot, tree in wood.trees {
    invariant every other: Plot {
      heights[other.column][other.row] == if _rest.has(other) { 0 } else { height_at(wood, other) }
    }

    heights[plot.column][plot.row] = u8(tree.height)
  }

  heights
}

// A search for the ways home follows each glide backward.
fn can_step(heights: Heights, here: Plot, next: Plot, direction: Direction) -> Bool {
  match direction {
    :outward => can_glide(heights, here, next)
    :homeward => can_glide(heights, next, here)
  }
}

fn can_glide(heights: Heights, from: Plot, to: Plot) -> Bool {
  claim if result {
    (from.column - to.column).abs() <= longest_glide and (from.row - to.row).abs() <= longest_glide
  }

  launch = Int(heights[from.column][from.row])
  across = (from.column - to.column) * spacing
  down = (from.row - to.row) * spacing
  from != to and heights[to.column][to.row] > 0 and across * across + down * down <= launch * launch
}

pub spec fn is_linked(wood: Wood, home: Plot, plot: Plot, direction: Direction) -> Bool {
  match direction {
    :outward => has_route(wood, home, plot)
    :homeward => has_route(wood, plot, home)
  }
}

spec fn height_at(wood: Wood, plot: Plot) -> Int {
  if wood.trees.get(plot) is some(tree) { tree.height } else { 0 }
}

spec fn is_link(wood: Wood, stops: [Plot], home: Plot, plot: Plot, direction: Direction) -> Bool {
  match direction {
    :outward => is_route(wood, stops, home, plot)
    :homeward => is_route(wood, stops, plot, home)
  }
}

spec fn is_step(wood: Wood, here: Plot, next: Plot, direction: Direction) -> Bool {
  match direction {
    :outward => is_glide(wood, here, next)
    :homeward => is_glide(wood, next, here)
  }
}

spec fn has_steps(wood: Wood, area: Area, here: Plot, direction: Direction) -> Bool {
  every next: Plot {
    if is_step(wood, here, next, direction) { area.has(next) }
  }
}

proof fn one_more_step(wood: Wood, home: Plot, here: Plot, next: Plot, direction: Direction) {
  require is_linked(wood, home, here, direction), is_step(wood, here, next, direction)
  claim is_linked(wood, home, next, direction)

  prove every route: Route {
    if is_link(wood, route.stops, home, here, direction) { is_linked(wood, home, next, direction) }
  } by {
    if direction == :outward {
      route_exists(wood, Route { stops: route.stops + [next] }, home, next)
    } else {
      route_exists(wood, Route { stops: [next] + route.stops }, next, home)
    }
  }
}

// If no single step leaves the area, then no route does.
proof fn no_way_out(
  wood: Wood,
  area: Area,
  stops: [Plot],
  home: Plot,
  plot: Plot,
  direction: Direction,
) {
  require area.has(home)
  require every here: Plot {
    if area.has(here) { has_steps(wood, area, here, direction) }
  }

  claim if is_link(wood, stops, home, plot, direction) { area.has(plot) }

  if stops.size > 1 {
    match direction {
      :outward =>
        no_way_out(wood, area, stops[..stops.size - 1], home, stops[stops.size - 2], direction)
      :homeward => no_way_out(wood, area, stops[1..], home, stops[1], direction)
    }
  }
}
