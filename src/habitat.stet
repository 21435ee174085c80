// What a den needs from the wood around it: food and a mate, each with a way there and a way back.
import ./area { home_range }
import ./plot { Plot }
import ./routes { has_round_trip, routes_are_kept }
import ./tree { Tree }
import ./wood { Wood, keeps_or_grows_trees, same_trees }

pub type Need = food | mate

// Returns the trees where the den's squirrels can meet this need, nearest first.
pub fn sources(wood: Wood, den: Plot, need: Need) -> List<Plot> {
  claim every plot: Plot { result.has(plot) == is_usable(wood, den, need, plot) }

  range = home_range(wood, den)
  wood.trees.keys()
    .filter(plot => range.has(plot) and offers(wood.trees[plot], need, is_home: plot == den))
    .sorted_by(plot => (den.distance(plot), plot))
}

pub fn has_access(wood: Wood, den: Plot, need: Need) -> Bool {
  claim result == is_met(wood, den, need)

  range = home_range(wood, den)
  wood.trees.any((plot, tree) => range.has(plot) and offers(tree, need, is_home: plot == den))
}

fn offers(tree: Tree, need: Need, is_home: Bool) -> Bool {
  match need {
    :food => tree.bears_food()
    :mate => not is_home and tree.family() is not none
  }
}

pub spec fn is_met(wood: Wood, den: Plot, need: Need) -> Bool {
  any plot: Plot { is_usable(wood, den, need, plot) }
}

// Food is a willow of at least 10 m, and a mate is a family in another den.
pub spec fn is_usable(wood: Wood, den: Plot, need: Need, plot: Plot) -> Bool {
  has_round_trip(wood, den, plot) and wood.trees.get(plot) is some(tree) and match need {
    :food => tree.species == :willow and tree.height >= 10
    :mate => plot != den and tree.den is some(other) and other.family is not none
  }
}

// Families and dens can come and go without changing where there's food.
pub proof fn same_trees_give_same_food(a: Wood, b: Wood) {
  require same_trees(a, b)
  claim every den: Plot { is_met(a, den, :food) == is_met(b, den, :food) }

  routes_are_kept(a, b)
  routes_are_kept(b, a)
}

pub proof fn growth_keeps_food(before: Wood, after: Wood) {
  require keeps_or_grows_trees(before, after)
  claim every den: Plot {
    if is_met(before, den, :food) { is_met(after, den, :food) }
  }

  routes_are_kept(before, after)
}
