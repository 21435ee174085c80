// Finds all the trees that have a route from one tree, or to it, in a single search. A cruise asks
// that tens of thousands of times, so this works on grids, and keeps no routes.
import ./plot { Plot, column_count, row_count, spacing }
import ./routes { has_round_trip, has_route }
import ./wood { Wood }

const longest_glide = 3  // In plots, along a row or a column, from the tallest tree that can grow.

pub type Direction = outward | homeward

pub type Area { grid: [[Bool; row_count]; column_count] = [[false; row_count]; column_count] }

// The height of each plot's tree, or 0 if it has none.
type Heights = [[u8; row_count]; column_count]

pub fn Area.has(self, plot: Plot) -> Bool { @grid[plot.column][plot.row] }

fn Area.add(edit self, plot: Plot) { @grid[plot.column][plot.row] = true }

// Returns where a squirrel can get to from `home`, and back.
pub fn home_range(wood: Wood, home: Plot) -> Area {
  claim every plot: Plot { result.has(plot) == has_round_trip(wood, home, plot) }

  outward = linked_area(wood, home, :outward)
  homeward = linked_area(wood, home, :homeward)
  var range = Area {}
  for column in 0..column_count {
    for row in 0..row_count {
      range.grid[column][row] = outward.grid[column][row] and homeward.grid[column][row]
    }
  }

  range
}

// Returns where a squirrel can get to from `home`, or else where it can get home from.
pub fn linked_area(wood: Wood, home: Plot, direction: Direction) -> Area {
  claim every plot: Plot { result.has(plot) == is_linked(wood, home, plot, direction) }

  heights = heights_of(wood)
  var area = Area {}, waiting: List<Plot> = [home]
  area.add(home)
  while waiting.pop() is some(here) { spread(heights, here, direction, edit area, edit waiting) }

  area
}

// Adds the trees that are one glide from `here`. Those that are new wait for their own turn.
fn spread(
  heights: Heights,
  here: Plot,
  direction: Direction,
  edit area: Area,
  edit waiting: List<Plot>,
) {
  column_end = min(here.column + longest_glide + 1, column_count)
  row_end = min(here.row + longest_glide + 1, row_count)
  for column in max(here.column - longest_glide, 0)..column_end {
    for row in max(here.row - longest_glide, 0)..row_end {
      next = Plot { column, row }
      if not area.has(next) and can_step(heights, here, next, direction) {
        area.add(next)
        waiting.push(next)
      }
    }
  }
}

fn heights_of(wood: Wood) -> Heights {
  var heights: Heights = [[0; row_count]; column_count]
  for plot, tree in wood.trees { heights[plot.column][plot.row] = u8(tree.height) }
  heights
}

// A search for the ways home follows each glide backward.
fn can_step(heights: Heights, here: Plot, next: Plot, direction: Direction) -> Bool {
  match direction {
    :outward => can_glide(heights, here, next)
    :homeward => can_glide(heights, next, here)
  }
}

fn can_glide(heights: Heights, from: Plot, to: Plot) -> Bool {
  launch = Int(heights[from.column][from.row])
  across = (from.column - to.column) * spacing
  down = (from.row - to.row) * spacing
  from != to and heights[to.column][to.row] > 0 and across * across + down * down <= launch * launch
}

pub spec fn is_linked(wood: Wood, home: Plot, plot: Plot, direction: Direction) -> Bool {
  match direction {
    :outward => has_route(wood, home, plot)
    :homeward => has_route(wood, plot, home)
  }
}
