import random
import ./drawings { at, drawn, plots }
import ./plot { all_plots }
import ./routes { can_reach }
import ./tree { Tree }

fn linked_plots(drawing: Str, home: Str, direction: Direction) -> List<Plot> {
  area = linked_area(drawn(drawing), at(home), direction)
  all_plots().filter(plot => area.has(plot))
}

test "the way out and the way home cover different trees" {
  drawing = "^32 . . ^20 . *10 ^9 ^10"
  expect linked_plots(drawing, "D1", :outward) == plots("D1 F1 G1")
  expect linked_plots(drawing, "D1", :homeward) == plots("A1 D1")
}

test "no tree is linked to a plot that has none" {
  expect linked_plots("^32 . ^32", "B1", each(Direction.all)) == plots("B1")
}

test "an area has just the trees that a route can be found for" (seed: u32, home: Plot) {
  var rng = random.new(seed), wood = Wood {}
  for plot in rng.sample(all_plots(), rng.between(0, 70)) + [home] {
    wood.trees[plot] = Tree { species: :spruce, height: rng.between(1, 32) }
  }

  outward = linked_area(wood, home, :outward)
  homeward = linked_area(wood, home, :homeward)
  for plot in all_plots() {
    expect outward.has(plot) == can_reach(wood, home, plot)
    expect homeward.has(plot) == can_reach(wood, plot, home)
  }
}
