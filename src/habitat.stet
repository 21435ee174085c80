// What a den needs from the wood around it: food and a mate, each with a way there and a way back.
import ./plot { Plot }
import ./routes { can_reach_and_return, has_round_trip, routes_are_kept }
import ./wood { Wood, keeps_trees, same_trees }

pub type Need = food | mate

// Returns the trees where the den's squirrels can meet this need, nearest first.
pub fn sources(wood: Wood, den: Plot, need: Need) -> List<Plot> {
  claim every plot: Plot { result.has(plot) == is_usable(wood, den, need, plot) }

  wood.trees.keys()
    .filter(plot => can_use(wood, den, need, plot))
    .sorted_by(plot => (den.distance(plot), plot))
}

pub fn has_access(wood: Wood, den: Plot, need: Need) -> Bool {
  claim result == is_met(wood, den, need)

  wood.trees.any((plot, _) => can_use(wood, den, need, plot))
}

fn can_use(wood: Wood, den: Plot, need: Need, plot: Plot) -> Bool {
  claim result == is_usable(wood, den, need, plot)

  tree = wood.trees.get(plot) else return false
  is_offered = match need {
    :food => tree.bears_food()
    :mate => plot != den and tree.family() is not none
  }

  is_offered and can_reach_and_return(wood, den, plot)
}

pub spec fn is_met(wood: Wood, den: Plot, need: Need) -> Bool {
  any plot: Plot { is_usable(wood, den, need, plot) }
}

// Food is a willow of at least 10 m, and a mate is a family in another den.
pub spec fn is_usable(wood: Wood, den: Plot, need: Need, plot: Plot) -> Bool {
  has_round_trip(wood, den, plot) and wood.trees.get(plot) is some(tree) and match need {
    :food => tree.species == :willow and tree.height >= 10
    :mate => plot != den and tree.den is some(other) and other.family is not none
  }
}

// Families and dens can come and go without changing where there's food.
pub proof fn same_trees_give_same_food(a: Wood, b: Wood) {
  require same_trees(a, b)
  claim every den: Plot { is_met(a, den, :food) == is_met(b, den, :food) }

  routes_are_kept(a, b)
  routes_are_kept(b, a)
}
