// What a cut would pay, and what it would do to the dens.
import ./habitat { Need, has_access, is_met }
import ./plot { Plot }
import ./tree { Height }
import ./wood { Wood }

// What the mill pays this year, as a percentage of its usual prices.
pub type Market = Int where 80 <= it <= 120

// In dollars. A trunk's volume grows with the cube of its height.
pub fn price(height: Height, market: Market) -> Size { height * height * height * market / 5000 }

pub proof fn taller_trees_fetch_more(shorter: Height, taller: Height, market: Market) {
  require shorter < taller
  claim price(shorter, market) <= price(taller, market)
  claim if taller >= 10 { price(shorter, market) < price(taller, market) }
}

// Returns the dens that the cut would fell or cut off in the wood as it stands, lived in or not.
pub fn cut_off_dens(wood: Wood, marked: Set<Plot>) -> List<Plot> {
  claim every den: Plot { result.has(den) == is_cut_off(wood, marked, den) }

  after = wood.without(marked)
  wood.dens().filter(den => {
    marked.has(den) or loses(wood, after, den, :food) or loses(wood, after, den, :mate)
  })
}

pub fn loses(before: Wood, after: Wood, den: Plot, need: Need) -> Bool {
  claim result == (is_met(before, den, need) and not is_met(after, den, need))

  has_access(before, den, need) and not has_access(after, den, need)
}

// The cut takes the den's tree, or its last round trip to food or to a mate.
pub spec fn is_cut_off(wood: Wood, marked: Set<Plot>, den: Plot) -> Bool {
  after = wood.without(marked)
  wood.has_den(den)
    and (marked.has(den)
      or (is_met(wood, den, :food) and not is_met(after, den, :food))
      or (is_met(wood, den, :mate) and not is_met(after, den, :mate)))
}
