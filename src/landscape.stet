// Makes the woodlot that a game starts with.
import random { Rng }
import ./cutting { price }
import ./families { stranded_means_unfed }
import ./habitat { has_access, is_met, sources }
import ./plot { Plot, all_plots, row_count }
import ./risk { nobody_is_at_risk }
import ./routes { can_reach_and_return }
import ./tree { Den, Family, Tree }
import ./wood { Wood }

const founding_families = 4
const min_willows = 6

// In dollars. With less, there's too little to live on while seedlings grow.
const min_timber = 9000

// Draws woods at random until one is fit to start with.
pub fn generate(edit rng: Rng) -> Wood {
  claim stranded_means_unfed(result, result) and nobody_is_at_risk(result)

  loop {
    var wood = Wood { brook: brook(edit rng) }
    for plot in all_plots() {
      invariant nobody_is_at_risk(wood)

      if wild_tree(wood, plot, edit rng) is some(tree) { wood.trees[plot] = tree }
    }

    settle_founders(edit wood, edit rng)
    if is_fair_start(wood) { return wood }
  }
}

// The brook is two plots wide, and winds from north to south through the middle of the wood.
fn brook(edit rng: Rng) -> Set<Plot> {
  var water = Set<Plot>(), column = rng.between(5, 7)
  for row in 0..row_count {
    water.extend([Plot { column, row }, Plot { column: column + 1, row }])
    column = rng.between(max(column - 1, 4), min(column + 1, 8))
  }

  water
}

fn wild_tree(wood: Wood, plot: Plot, edit rng: Rng) -> Tree? {
  if wood.brook.has(plot) { return none }
  if wood.is_bank(plot) and rng.chance(0.33) {
    return Tree { species: :willow, height: rng.between(10, 14) }
  }

  if not rng.chance(0.3) { return none }
  if rng.chance(0.65) {
    Tree { species: :spruce, height: rng.between(18, 32) }
  } else {
    Tree { species: :aspen, height: rng.between(10, 24) }
  }
}

fn settle_founders(edit wood: Wood, edit rng: Rng) {
  claim if nobody_is_at_risk(old wood) { nobody_is_at_risk(wood) }

  var places = wood.trees.keys().filter(plot => wood.trees[plot].can_have_hollow()), number = 0
  rng.shuffle(edit places)
  for plot in places {
    if number < founding_families and wood.den_near(plot) is none {
      wood.trees[plot].den = Den { kind: :hollow, family: Family { number } }
      number += 1
    }
  }
}

// There's timber to live on. Every family can feed and can visit all the others, and some have to
// cross the brook to do it.
fn is_fair_start(wood: Wood) -> Bool {
  claim if result {
    every den: Plot { wood.family_at(den) is none or is_met(wood, den, :food) }
  }

  homes = wood.homes()
  homes.size == founding_families
    and wood.trees.values().sum(tree => price(tree.height, 100)) >= min_timber
    and homes.count(home => is_west_of_brook(wood, home)) == founding_families / 2
    and homes.all(home => can_reach_and_return(wood, homes[0], home))
    and sources(wood, homes[0], :food).size >= min_willows
    and homes.all(home => has_access(wood, home, :food))
}

fn is_west_of_brook(wood: Wood, plot: Plot) -> Bool {
  wood.brook.any(water => water.row == plot.row and water.column > plot.column)
}
