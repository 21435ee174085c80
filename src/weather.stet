// What a year does to the trees, whatever the player does.
import random { Rng }
import ./plot { Plot }
import ./tree { Den }
import ./wood { Wood, keeps_or_grows_trees, same_families, same_trees }

const hollow_chance = 0.03

pub table Weather | force: Size | title: Str {
  calm            | 0           | "A calm year"
  windy           | 1           | "A windy year"
  gale            | 2           | "A year of gales"
}

pub fn draw_weather(edit rng: Rng) -> Weather {
  match rng.below(10) {
    0..=2 => :calm
    3..=7 => :windy
    else => :gale
  }
}

pub fn grown(take wood: Wood) -> Wood {
  claim same_families(old wood, result) and keeps_or_grows_trees(old wood, result)
  claim every plot: Plot { result.trees.has(plot) == (old wood).trees.has(plot) }

  for _, edit tree in wood.trees { tree.grow() }
  wood
}

// Returns the aspens where woodpeckers have left a new den.
pub fn dig_hollows(edit wood: Wood, edit rng: Rng) -> List<Plot> {
  claim same_trees(old wood, wood) and same_families(old wood, wood)
  claim if result.is_empty() { identical(wood, old wood) }

  var dug = List<Plot>()
  for plot in wood.trees.keys().sorted() {
    if wood.trees[plot].can_have_hollow()
        and rng.chance(hollow_chance)
        and wood.den_near(plot) is none {
      wood.trees[plot].den = Den { kind: :hollow }
      dug.push(plot)
    }
  }

  dug
}

// Returns the tree's risk at the end of this year. The wind comes after the year's growth.
pub fn coming_wind_risk(wood: Wood, plot: Plot) -> Size { wind_risk(grown(wood), plot) }

// Returns the chance, in percent, that the tree comes down in a windy year. Families choose sound
// trees, so that bad luck alone never takes one without a warning.
fn wind_risk(wood: Wood, plot: Plot) -> Size {
  tree = wood.trees[plot]
  if not tree.is_grown() or tree.family() is not none { return 0 }
  risk = tree.height / 10 + if tree.is_old() { tree.species.frailty } else { 0 }
  if is_exposed(wood, plot) { 2 * risk } else { risk }
}

fn is_exposed(wood: Wood, plot: Plot) -> Bool {
  wood.trees.count((other, tree) => other.touches(plot) and tree.is_grown()) < 2
}

pub fn windfall(wood: Wood, weather: Weather, edit rng: Rng) -> Set<Plot> {
  claim every plot in result { wood.trees.has(plot) and wood.family_at(plot) is none }

  var fallen = Set<Plot>()
  for plot in wood.trees.keys().sorted() {
    if rng.below(100) < weather.force * wind_risk(wood, plot) { fallen.add(plot) }
  }

  fallen
}
