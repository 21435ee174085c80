// What a cut would pay, and what it would do to the dens.
import ./habitat { Need, has_access, is_met }
import ./plot { Plot }
import ./tree { Height }
import ./wood { Wood }

// What the mill pays this year, as a percentage of its usual prices.
pub type Market = Int where 80 <= it <= 120

// In dollars. A trunk's volume grows with the cube of its height.
pub fn price(height: Height, market: Market) -> Size { height * height * height * market / 5000 }

pub proof fn taller_trees_fetch_more(shorter: Height, taller: Height, market: Market) {
  require shorter < taller
  claim price(shorter, market) <= price(taller, market)
  claim if taller >= 10 { price(shorter, market) < price(taller, market) }
}

// What a cut can take from a den in the wood as it stands.
pub table Loss  | words: Str {
  tree          | "felled with its tree"
  food          | "no round trip to food"
  mate          | "no round trip to a mate"
  food_and_mate | "no round trip to food or to a mate"
}

// Returns the loss of each den that the cut would fell or cut off, lived in or not.
pub fn cut_off_dens(wood: Wood, marked: Set<Plot>) -> Map<Plot, Loss> {
  claim every den: Plot {
    result.get(den) == if is_cut_off(wood, marked, den) { loss_of(wood, marked, den) } else { none }
  }

  after = wood.without(marked)
  Map.of_pairs(wood.dens().filter_map(den => (den, try loss_between(wood, after, den))))
}

fn loss_between(before: Wood, after: Wood, den: Plot) -> Loss? {
  if not after.trees.has(den) { return :tree }
  match (loses(before, after, den, :food), loses(before, after, den, :mate)) {
    (true, true) => :food_and_mate
    (true, false) => :food
    (false, true) => :mate
    (false, false) => none
  }
}

pub fn loses(before: Wood, after: Wood, den: Plot, need: Need) -> Bool {
  claim result == (is_met(before, den, need) and not is_met(after, den, need))

  has_access(before, den, need) and not has_access(after, den, need)
}

// The cut takes the den's tree, or its last round trip to food or to a mate.
pub spec fn is_cut_off(wood: Wood, marked: Set<Plot>, den: Plot) -> Bool {
  after = wood.without(marked)
  wood.has_den(den)
    and (marked.has(den)
      or (is_met(wood, den, :food) and not is_met(after, den, :food))
      or (is_met(wood, den, :mate) and not is_met(after, den, :mate)))
}

// What a den that's cut off would lose.
pub spec fn loss_of(wood: Wood, marked: Set<Plot>, den: Plot) -> Loss {
  after = wood.without(marked)
  keeps_food = is_met(after, den, :food) or not is_met(wood, den, :food)
  keeps_mate = is_met(after, den, :mate) or not is_met(wood, den, :mate)
  if marked.has(den) { return :tree }
  if keeps_mate { return :food }
  if keeps_food { :mate } else { :food_and_mate }
}
