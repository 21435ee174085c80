// The state of a game, and what the player can do to it.
import random { Rng }
import ./blame { History }
import ./breeding { breed, draw_litter_sizes }
import ./cutting { Market, price }
import ./escapes { is_named_if_unfed, is_true_of_food, seek_food }
import ./families { stranded_means_unfed }
import ./family_news { News, is_reported_dead }
import ./forecast { Forecast, Prospect, YearCount }
import ./habitat { same_trees_give_same_food }
import ./landscape
import ./plot { Plot }
import ./risk {
  is_on_last_chance, is_warned, is_warned_of_dying_out, is_warned_of_starving, nobody_is_at_risk,
}
import ./settling { disperse }
import ./survey { Accounts, Survey }
import ./tree { Den, Species, Tree }
import ./weather
import ./wood { Wood, same_families, suits_box }

const starting_cash = 400
pub const living_cost = 700
const salvage_divisor = 4  // A blown-down tree fetches a quarter of its price.
pub const seedling_cost = 30
pub const box_cost = 80
pub const seedlings_per_year = 3
const seedling_height = 2

pub type Game {
  pub readonly wood: Wood,
  pub readonly marked: Set<Plot> = Set(),
  pub readonly year: Int = 1,
  accounts: Accounts = Accounts { opening_cash: starting_cash },
  pub readonly market: Market = 100,
  pub readonly seedlings_left: Size = seedlings_per_year,
  pub readonly kits_born: Int = 0,
  families_so_far: Size,
  wood_at_new_year: Wood,
  last_news: ProofOnly<List<News>> = proof_only([]),
  rng: Rng,
}
  // No family's tree is ever marked for felling.
  claim every plot in @marked { @wood.trees.has(plot) and @wood.family_at(plot) is none }
  // Nothing that the player does moves or changes a family.
  claim same_families(@wood_at_new_year, @wood)
  // A family starts the year with food, unless it's stranded.
  claim stranded_means_unfed(@wood_at_new_year, @wood_at_new_year)
  // The last survey warned of each way that this year could take a family.
  claim every den: Plot {
    if @wood_at_new_year.family_at(den) is some(family) { is_warned(family, @last_news) }
  }

pub table Refusal | reason: Str {
  no_tree         | "there's no tree there"
  protected       | "a family lives in that tree, and the law protects it"
  not_marked      | "it isn't marked"
  in_brook        | "that's the brook"
  has_tree        | "a tree already stands there"
  too_dry         | "willows only take on the bank, next to the brook"
  no_seedlings    | "the nursery has no more seedlings until next year"
  unfit_for_box   | "a box needs a spruce or an aspen of at least 10 m"
  in_territory    | "there's a den less than 30 m away"
  no_money        | "you can't afford it"
}

pub fn Game.new(seed: u32) -> Game {
  var rng = random.new(seed)
  wood = landscape.generate(edit rng)
  Game.in_wood(wood, rng)
}

pub fn Game.in_wood(take wood: Wood, take rng: Rng) -> Game {
  proved require stranded_means_unfed(wood, wood) and nobody_is_at_risk(wood)

  Game { families_so_far: wood.homes().size, wood_at_new_year: wood, wood, rng }
}

pub fn Game.cash(self) -> Int {
  claim result == @balance()

  @accounts.cash()
}

pub spec fn Game.balance(self) -> Int { @accounts.balance() }

pub fn Game.mark(edit self, plot: Plot) {
  claim succeeds == (@wood.trees.has(plot) and @wood.family_at(plot) is none)
  claim if succeeds { @marked.has(plot) } else { identical(self, old self) }
  claim every other: Plot {
    other == plot or @marked.has(other) == (old @marked).has(other)
  }

  claim identical(self, Game { ..old self, marked: @marked })

  if not @wood.trees.has(plot) { fail Refusal.no_tree }
  if @wood.family_at(plot) is not none { fail Refusal.protected }
  @marked.add(plot)
}

pub fn Game.unmark(edit self, plot: Plot) {
  claim succeeds == (old @marked).has(plot)
  claim every other: Plot {
    @marked.has(other) == (other != plot and (old @marked).has(other))
  }

  claim identical(self, Game { ..old self, marked: @marked })

  if not @marked.swap_remove(plot) { fail Refusal.not_marked }
}

pub fn Game.unmark_all(edit self) {
  claim @marked.is_empty() and identical(self, Game { ..old self, marked: @marked })

  @marked.clear()
}

// Returns what the mill would pay for the marked trees.
pub fn Game.quote(self) -> Int {
  claim result == @marked_value()

  @worth(@marked)
}

pub spec fn Game.marked_value(self) -> Int { @value_of(@marked) }

// Each standing tree counts once, at this year's price for its height.
pub spec fn Game.value_of(self, plots: Set<Plot>) -> Int {
  plots.keys()
    .sum(plot => if @wood.trees.get(plot) is some(tree) { price(tree.height, @market) } else { 0 })
}

pub proof fn taller_trees_get_no_lower_quote(shorter: Game, taller: Game) {
  require identical(shorter.marked, taller.marked), shorter.market == taller.market
  require every plot in shorter.marked {
    shorter.wood.trees[plot].height <= taller.wood.trees[plot].height
  }

  claim shorter.marked_value() <= taller.marked_value()

  prove every plot in shorter.marked {
    price(shorter.wood.trees[plot].height, shorter.market)
      <= price(taller.wood.trees[plot].height, taller.market)
  }
}

fn Game.worth(self, plots: Set<Plot>) -> Int {
  plots.keys().sum(plot => price(@wood.trees[plot].height, @market))
}

pub fn Game.fell_marked(edit self) {
  claim @accounts.timber == old @accounts.timber + (old self).marked_value()
  claim @accounts == Accounts { ..old @accounts, timber: @accounts.timber }
  claim @marked.is_empty()
  claim identical(self, Game { ..old self, wood: @wood, marked: @marked, accounts: @accounts })
  claim identical(@wood, (old @wood).without(old @marked))
  claim every plot: Plot { @wood.family_at(plot) == (old @wood).family_at(plot) }

  @accounts.timber += @quote()
  @wood = @wood.without(@marked)
  @marked.clear()
}

pub fn Game.forecast_with_cut(self, count: YearCount) -> Forecast {
  @prospect_with_cut().forecast(count)
}

pub fn Game.prospect_with_cut(self) -> Prospect {
  Prospect(@year, @wood_at_new_year, @wood.without(@marked), @families_so_far)
}

// Returns what a forecast starts from. Any marked trees are still standing in it.
pub fn Game.prospect(self) -> Prospect {
  Prospect(@year, @wood_at_new_year, @wood, @families_so_far)
}

pub fn Game.plant(edit self, species: Species, plot: Plot) {
  claim if fails { identical(self, old self) }
  claim succeeds == (old self).can_plant(species, plot)
  claim if succeeds { is_purchase(old self, self, plot, seedling_cost) }
  claim if succeeds { @seedlings_left == old @seedlings_left - 1 }
  claim if succeeds {
    @wood.trees.get(plot) == Tree { species, height: seedling_height }
  }

  if @wood.brook.has(plot) { fail Refusal.in_brook }
  if @wood.trees.has(plot) { fail Refusal.has_tree }
  if species == :willow and not @wood.is_bank(plot) { fail Refusal.too_dry }
  if @seedlings_left == 0 { fail Refusal.no_seedlings }
  if @cash() < seedling_cost { fail Refusal.no_money }

  @accounts.supplies += seedling_cost
  @seedlings_left -= 1
  @wood.trees[plot] = Tree { species, height: seedling_height }
}

pub fn Game.hang_box(edit self, plot: Plot) {
  claim if fails { identical(self, old self) }
  claim succeeds == (old self).can_hang_box(plot)
  claim if succeeds { is_purchase(old self, self, plot, box_cost) }
  claim @seedlings_left == old @seedlings_left

  // The tree gains an empty box, and never loses a den or a family to it.
  claim if succeeds {
    (old @wood).trees.get(plot) is some(host)
      and host.den is none
      and @wood.trees.get(plot) == Tree { ..host, den: Den { kind: :box } }
  }

  tree = @wood.trees.get(plot) else fail Refusal.no_tree
  if not tree.can_hold_box() { fail Refusal.unfit_for_box }
  if @wood.den_near(plot) is not none { fail Refusal.in_territory }
  if @cash() < box_cost { fail Refusal.no_money }

  @accounts.supplies += box_cost
  @wood.trees[plot].den = Den { kind: :box }
}

// The marks have to be dealt with first, or a family could move into a marked tree.
pub fn Game.end_year(edit self) -> Survey {
  proved require @marked.is_empty()
  claim result.year == old @year and @year == result.year + 1

  // The survey has the year's books, and the next year's open with what's left.
  claim result.accounts.living == old @accounts.living + living_cost
  claim result.accounts.salvage >= old @accounts.salvage
  claim result.accounts == Accounts {
    ..old @accounts,
    living: result.accounts.living,
    salvage: result.accounts.salvage,
  }

  claim @accounts.opening_cash == result.accounts.balance()
  claim @accounts == Accounts { opening_cash: @accounts.opening_cash }

  // The only trees to go are those that the survey says blew down.
  claim every plot: Plot {
    @wood.trees.has(plot) == ((old @wood).trees.has(plot) and not result.blown_down.has(plot))
  }

  // The survey names every family that's left without food, and says truly what's to blame.
  claim every den: Plot { is_named_if_unfed(old @wood, den, @wood, result.news) }
  claim every item in result.news {
    if item.is_about_hunger() {
      is_true_of_food(old @wood, item, History {
        before_cutting: old @wood_at_new_year,
        before_wind: weather.grown(old @wood),
        after_wind: @wood,
      })
    }
  }

  // A quiet year has the forecast's news, and leaves things just where the forecast goes on from.
  claim if result.was_quiet() {
    result.news == (old self).prospect().quiet_year().news
      and identical(@prospect(), (old self).prospect().quiet_year().end)
  }

  // It leaves out nothing about litters and mates.
  claim any breed(_, _) returned births {
    every item in births { result.news.has(item) }
  }

  // No family vanishes unless the survey says how, and the survey before warned of that very end.
  claim @last_news == result.news
  claim every den: Plot {
    if (old @wood).family_at(den) is some(family) and not is_reported_dead(family, result.news) {
      any home: Plot { @wood.family_at(home)?.number == family.number }
    }
  }

  claim every item in result.news {
    match item.event {
      :starved => is_warned_of_starving(item.family, old @last_news)
      :died_out(_) => is_warned_of_dying_out(item.family, old @last_news)
      else => true
    }
  }

  @wood = weather.grown(@wood)
  sky = weather.draw_weather(edit @rng)
  fallen = weather.windfall(@wood, sky, edit @rng)
  @accounts.salvage += @worth(fallen) / salvage_divisor
  @accounts.living += living_cost
  dens_blown_down = @wood.dens().filter(den => fallen.has(den))
  before_wind = @wood
  @wood = @wood.without(fallen)
  new_hollows = weather.dig_hollows(edit @wood, edit @rng)

  history = History { before_cutting: @wood_at_new_year, before_wind, after_wind: @wood }
  moves = seek_food(edit @wood, history)

  // A family's warning goes with it to its new den.
  prove every den: Plot {
    if @wood.family_at(den) is some(family) and is_on_last_chance(family) {
      is_warned_of_dying_out(family, @last_news)
    }
  }

  births = breed(edit @wood, history)
  proof same_trees_give_same_food(@wood, history.after_wind)
  settlers = disperse(edit @wood, births, edit @families_so_far)
  proof same_trees_give_same_food(@wood, history.after_wind)

  survey = Survey {
    year: @year,
    accounts: @accounts,
    weather: sky,
    blown_down: fallen.keys(),
    dens_blown_down,
    new_hollows,
    news: moves + births + settlers,
    litter_sizes: draw_litter_sizes(births, edit @rng),
    family_count: @wood.homes().size,
  }

  @kits_born += survey.kits()
  @year += 1
  @wood_at_new_year = @wood
  @last_news = proof_only(survey.news)
  @accounts = Accounts { opening_cash: @cash() }
  @market = @rng.between(80, 120)
  @seedlings_left = seedlings_per_year
  survey
}

spec fn Game.can_plant(self, species: Species, plot: Plot) -> Bool {
  not @wood.brook.has(plot)
    and not @wood.trees.has(plot)
    and (species != :willow or @wood.is_bank(plot))
    and @seedlings_left > 0
    and @balance() >= seedling_cost
}

spec fn Game.can_hang_box(self, plot: Plot) -> Bool {
  suits_box(@wood, plot) and @balance() >= box_cost
}

// The player has paid for something on this plot, and isn't in debt. Nothing else has changed, but
// for the nursery's stock.
spec fn is_purchase(before: Game, after: Game, plot: Plot, cost: Int) -> Bool {
  after.accounts.supplies == before.accounts.supplies + cost
    and after.accounts == Accounts { ..before.accounts, supplies: after.accounts.supplies }
    and after.balance() >= 0
    and identical(after.wood.brook, before.wood.brook)
    and every other: Plot {
      other == plot or after.wood.trees.get(other) == before.wood.trees.get(other)
    }
    and identical(after, Game {
      ..before,
      wood: after.wood,
      accounts: after.accounts,
      seedlings_left: after.seedlings_left,
    })
}
