// What the families' three seasons share. They come after the wind, in the order escapes.stet,
// breeding.stet and settling.stet.
import ./area { linked_area }
import ./habitat { has_access, is_met }
import ./plot { Plot }
import ./routes { has_route }
import ./tree { Family }
import ./wood { Wood }

// Returns the nearest empty den that has food. Moving house needs no way back.
pub fn new_home(wood: Wood, from: Plot) -> Plot? {
  claim if result is some(home) {
    wood.family_at(home) is none and is_met(wood, home, :food) and has_route(wood, from, home)
  }

  in_reach = linked_area(wood, from, :outward)
  wood.dens()
    .filter(den => wood.family_at(den) is none and in_reach.has(den))
    .filter(den => has_access(wood, den, :food))
    .min_by(den => from.distance(den))
}

pub fn by_seniority(wood: Wood) -> List<(Plot, Family)> {
  claim are_at_home(wood, result, 0)
  claim every den: Plot {
    wood.family_at(den) is none or any i in 0..result.size { result[i].0 == den }
  }

  claim every j in 0..result.size {
    every i in 0..j { result[i].0 != result[j].0 }
  }

  wood.trees
    .filter_map((plot, tree) => (plot, try tree.family()))
    .sorted_by(((_, family)) => family.number)
}

// A family in this wood is stranded exactly when its den has no round trip to food in `surveyed`.
pub spec fn stranded_means_unfed(wood: Wood, surveyed: Wood) -> Bool {
  every den: Plot {
    if wood.family_at(den) is some(family) {
      family.is_stranded == not is_met(surveyed, den, :food)
    }
  }
}

// The families that haven't had their turn are still in their dens.
pub spec fn are_at_home(wood: Wood, queue: [(Plot, Family)], turn: Int) -> Bool {
  every i in 0..queue.size { i < turn or wood.family_at(queue[i].0) == queue[i].1 }
}
