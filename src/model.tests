// A slow model of the spec's rules. It calls none of the game's code for distances, glides, routes,
// box sites, escapes, litters or blame.
import ./plot { Plot }
import ./tree { Den, Family }
import ./wood { Wood }

pub type Model {
  plots: List<Plot>,
  reaches: List<List<Bool>>,
  pub readonly fed: Set<Plot> = Set(),
  pub readonly homes: Map<Plot, Family> = Map(),
  dens: List<Plot> = [],
  willows: List<Plot>,
  sturdy_trees: List<Plot>,
}

pub fn Model.new(wood: Wood) -> Model {
  plots = wood.trees.keys()
  trees = wood.trees.values()
  var reaches =
    List.filled_by(plots.size, i => plots.map(to => metres(plots[i], to) <= F64(trees[i].height)))
  for via in 0..plots.size {
    for from in 0..plots.size {
      if not reaches[from][via] { continue }
      for to in 0..plots.size {
        if reaches[via][to] { reaches[from][to] = true }
      }
    }
  }

  willows = wood.trees.filter((_, tree) => tree.species == :willow and tree.height >= 10).keys()
  sturdy_trees =
    wood.trees.filter((_, tree) => tree.species != :willow and tree.height >= 10).keys()
  var model = Model { plots, reaches, willows, sturdy_trees }
  for plot, tree in wood.trees {
    den = tree.den else continue
    model.dens.push(plot)
    if den.family is some(family) { model.homes[plot] = family }
    if willows.any(willow => model.has_round_trip(plot, willow)) { model.fed.add(plot) }
  }

  model
}

// Each hollow only counts if it's 30 m or more from every other den.
pub fn Model.with_hollows(take wood: Wood, hollows: [Plot]) -> Model {
  dens = wood.dens() + hollows
  for hollow in hollows {
    if dens.all(den => den == hollow or metres(den, hollow) >= 30.0) {
      wood.trees[hollow].den = Den { kind: :hollow }
    }
  }

  Model(wood)
}

pub fn Model.has_mate(self, den: Plot) -> Bool {
  @homes.any((other, _) => other != den and @has_round_trip(den, other))
}

pub fn Model.food(self, den: Plot) -> List<Plot> {
  @willows.filter(willow => @has_round_trip(den, willow))
}

pub fn Model.oldest_first(self) -> List<Plot> {
  @homes.keys().sorted_by(home => @homes[home].number)
}

pub fn Model.home_of(self, family: Family) -> Plot? {
  @homes.keys().first_where(den => @homes[den].number == family.number)
}

// Hungry families move house, the oldest first. One that can't starves, if it was hungry last year.
pub fn Model.after_escapes(self, new_year: Model) -> Model {
  var model = copy self
  for den in @oldest_first() {
    if @fed.has(den) { continue }
    refuge = model.free_den(den, taken: model.homes.keys())
    if refuge is some(to) { model.homes[to] = @homes[den] }
    if refuge is not none or not new_year.fed.has(den) { _ = model.homes.swap_remove(den) }
  }

  model
}

// Returns the dens of the families that are gone once the escapes are over.
pub fn Model.starving(self, new_year: Model) -> List<Plot> {
  spring = @after_escapes(new_year)
  @homes.keys().filter(den => spring.home_of(@homes[den]) is none)
}

// Whether a box could go up now on a tree that's in reach, and has food, once the wood has grown.
pub fn Model.has_box_site(self, den: Plot, grown: Model) -> Bool {
  @sturdy_trees.any(site => {
    @dens.all(other => metres(other, site) >= 30.0)
      and grown.has_route(den, site)
      and not grown.food(site).is_empty()
  })
}

// Families that can visit each other share their willows, two to a litter and the oldest first.
pub fn Model.has_litter(self, den: Plot) -> Bool {
  elders = @homes.count(
    (other, family) => family.number < @homes[den].number and @has_round_trip(den, other)
  )
  @has_mate(den) and @food(den).size >= 2 * (elders + 1)
}

// Whether this spring is the family's fourth in a row with food and no litter.
pub fn Model.dies_out(self, family: Family) -> Bool {
  den = @home_of(family) else return false
  family.barren_years == 3 and @fed.has(den) and not @has_litter(den)
}

// Returns the nearest den that has food, can be reached and isn't taken.
pub fn Model.free_den(self, from: Plot, taken: [Plot]) -> Plot? {
  @dens
    .filter(to => not taken.has(to) and @fed.has(to) and @has_route(from, to))
    .min_by(to => (metres(from, to).ceil(), to))
}

fn Model.has_round_trip(self, a: Plot, b: Plot) -> Bool { @has_route(a, b) and @has_route(b, a) }

fn Model.has_route(self, from: Plot, to: Plot) -> Bool {
  @plots.find(from) is some(start) and @plots.find(to) is some(end) and @reaches[start][end]
}

fn metres(a: Plot, b: Plot) -> F64 {
  10.0 * (F64(a.column - b.column).powi(2) + F64(a.row - b.row).powi(2)).sqrt()
}
