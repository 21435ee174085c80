// The squirrels' year: finding food, breeding and leaving home.
import random { Rng }
import ./area { linked_area }
import ./blame { History, blame_for_food, missing_mates }
import ./family_news { Cause, Event, Hardship, News, is_named, is_reported_dead }
import ./habitat { has_access, is_met, same_trees_give_same_food, sources }
import ./plot { Plot }
import ./risk { is_at_risk, is_on_last_chance, is_warned }
import ./routes { has_route }
import ./tree { Family, max_barren_years }
import ./wood { Wood, same_trees }

pub const willows_per_litter = 2

// A family with no usable food moves house if it can. If it can't, its stores last one winter.
pub fn seek_food(edit wood: Wood, history: History) -> List<News> {
  proved require same_trees(wood, history.after_wind)
  proved require stranded_means_unfed(wood, history.before_cutting)
  claim same_trees(wood, history.after_wind)
  claim stranded_means_unfed(wood, history.after_wind)

  // Every family that has no food is named, and all that's said is true.
  claim every den: Plot { is_named_if_unfed(old wood, den, history.after_wind, result) }
  claim every item in result {
    item.is_about_hunger() and is_true_of_food(old wood, item, history)
  }

  // No family comes from nowhere, or goes without a word. One that's stranded now is warned.
  claim every den: Plot {
    if wood.family_at(den) is some(family) {
      any home: Plot { lives_at(old wood, home, family) }
    }
  }

  claim every den: Plot {
    if (old wood).family_at(den) is some(family) {
      is_reported_dead(family, result) or any home: Plot { lives_at(wood, home, family) }
    }
  }

  claim every den: Plot {
    if wood.family_at(den) is some(family) and family.is_stranded { is_warned(family, result) }
  }

  var news = List<News>()
  queue = by_seniority(wood)
  for turn, (den, family) in queue {
    invariant same_trees(wood, history.after_wind)
    invariant are_at_home(wood, queue, turn)

    invariant every plot: Plot {
      if wood.family_at(plot) is some(resident) {
        any home: Plot { lives_at(old wood, home, resident) }
      }
    }

    // Each family is fed, or is stranded and warned, or is still waiting for its turn.
    invariant every plot: Plot {
      if wood.family_at(plot) is some(resident) {
        (resident.is_stranded != is_met(history.after_wind, plot, :food)
            and (not resident.is_stranded or is_warned(resident, news)))
          or any i in turn..queue.size { queue[i].0 == plot }
      }
    }

    invariant every i in 0..turn {
      is_named_if_unfed(old wood, queue[i].0, history.after_wind, news)
    }

    invariant every item in news {
      item.is_about_hunger() and is_true_of_food(old wood, item, history)
    }

    // A family that has had its turn is in its own den or a refuge, where no later turn moves it.
    invariant every i in 0..turn {
      is_reported_dead(queue[i].1, news) or any plot: Plot {
        lives_at(wood, plot, queue[i].1)
          and (plot == queue[i].0 or is_met(history.after_wind, plot, :food))
      }
    }

    proof same_trees_give_same_food(wood, history.after_wind)
    fed = Family { ..family, is_stranded: false }
    if has_access(wood, den, :food) {
      wood.set_family(den, fed)
      continue
    }

    cause = blame_for_food(history, den)
    event: Event = if new_home(wood, den) is some(refuge) {
      wood.set_family(den, none)
      wood.set_family(refuge, fed)
      :escaped(cause, refuge)
    } else if family.is_stranded {
      wood.set_family(den, none)
      :starved
    } else {
      wood.set_family(den, Family { ..family, is_stranded: true })

      // The panic can't be reached.
      prove cause is not none
      culprit = cause else panic("a family that isn't stranded starts the year with food")
      :stranded(culprit, max_barren_years - family.barren_years)
    }

    news.push(News { family, den, event })
  }

  news
}

// Each family that isn't stranded tries for a litter. Older families choose their willows first.
// If a family has no mate, `missing_mates` replays two supposed years to find what's to blame.
pub fn breed(edit wood: Wood, history: History) -> List<News> {
  proved require history.is_consistent()
  proved require stranded_means_unfed(wood, history.after_wind)
  claim same_trees(old wood, wood)
  claim stranded_means_unfed(wood, history.after_wind)
  claim every item in result { not item.is_about_hunger() }

  // Every family that has food is named, and is said to lack a mate exactly when it does.
  claim every den: Plot {
    if (old wood).family_at(den) is some(family) and not family.is_stranded {
      is_named(family, den, result)
    }
  }

  claim every item in result { item.lacks_mate() == not is_met(old wood, item.den, :mate) }
  claim every item in result {
    if item.event is :died_out(_) {
      (old wood).family_at(item.den) == item.family and is_on_last_chance(item.family)
    }
  }

  claim every den: Plot {
    is_fair_season((old wood).family_at(den), wood.family_at(den), result)
  }

  spring = wood  // A family that dies out this year is still a mate to the others.
  lonely = missing_mates(spring, history)
  var news = List<News>(), eaten = Set<Plot>()
  queue = by_seniority(spring)
  for turn, (den, family) in queue {
    invariant every i in 0..turn {
      queue[i].1.is_stranded or is_named(queue[i].1, queue[i].0, news)
    }

    invariant are_at_home(wood, queue, turn)
    invariant every plot: Plot {
      is_fair_season(spring.family_at(plot), wood.family_at(plot), news)
        or any i in turn..queue.size { queue[i].0 == plot }
    }

    if family.is_stranded { continue }
    willows = sources(spring, den, :food).filter(willow => not eaten.has(willow))
    event: Event = if lonely.get(den) is some(hardship) {
      go_without_litter(edit wood, den, family, hardship)
    } else if willows.size < willows_per_litter {
      go_without_litter(edit wood, den, family, :too_few_willows(willows_per_litter - willows.size))
    } else {
      eaten.extend(willows[..willows_per_litter])
      wood.set_family(den, Family { ..family, barren_years: 0 })
      :litter
    }

    news.push(News { family, den, event })
  }

  news
}

// Returns the number of kits in each den that had a litter. Nothing else that the families do is
// left to chance, which is what lets their year be forecast.
pub fn draw_litter_sizes(births: [News], edit rng: Rng) -> Map<Plot, Size> {
  var sizes = Map<Plot, Size>()
  for birth in births {
    if birth.event == :litter { sizes[birth.den] = rng.between(2, 4) }
  }

  sizes
}

fn go_without_litter(edit wood: Wood, den: Plot, family: Family, hardship: Hardship) -> Event {
  barren_years = family.barren_years + 1
  if barren_years >= max_barren_years {
    wood.set_family(den, none)
    return :died_out(hardship)
  }

  wood.set_family(den, Family { ..family, barren_years })
  :no_litter(hardship, max_barren_years - barren_years)
}

// One kit from each litter starts a family, if there's a den for it. The rest leave the woodlot.
pub fn disperse(edit wood: Wood, births: [News], edit families_so_far: Size) -> List<News> {
  proved require stranded_means_unfed(wood, wood)
  claim same_trees(old wood, wood)
  claim stranded_means_unfed(wood, old wood)
  claim every item in result { item.event is :settled(_) }

  // A kit never takes another family's den, and starts with a clean slate.
  claim every den: Plot {
    wood.family_at(den) == (old wood).family_at(den)
      or ((old wood).family_at(den) is none
        and wood.family_at(den) is some(kit)
        and not is_at_risk(kit))
  }

  var news = List<News>()
  for birth in births {
    proof same_trees_give_same_food(old wood, wood)
    if birth.event == :litter and new_home(wood, birth.den) is some(den) {
      family = Family { number: families_so_far }
      families_so_far += 1
      wood.set_family(den, family)
      news.push(News { family, den, event: :settled(birth.family) })
    }
  }

  news
}

// Returns the nearest empty den that has food. Moving house needs no way back.
fn new_home(wood: Wood, from: Plot) -> Plot? {
  claim if result is some(home) {
    wood.family_at(home) is none and is_met(wood, home, :food) and has_route(wood, from, home)
  }

  in_reach = linked_area(wood, from, :outward)
  wood.dens()
    .filter(den => wood.family_at(den) is none and in_reach.has(den))
    .filter(den => has_access(wood, den, :food))
    .min_by(den => from.distance(den))
}

pub fn by_seniority(wood: Wood) -> List<(Plot, Family)> {
  claim are_at_home(wood, result, 0)
  claim every den: Plot {
    wood.family_at(den) is none or any i in 0..result.size { result[i].0 == den }
  }

  claim every j in 0..result.size {
    every i in 0..j { result[i].0 != result[j].0 }
  }

  wood.trees
    .filter_map((plot, tree) => (plot, try tree.family()))
    .sorted_by(((_, family)) => family.number)
}

// A family in this wood is stranded exactly when its den has no round trip to food in `surveyed`.
pub spec fn stranded_means_unfed(wood: Wood, surveyed: Wood) -> Bool {
  every den: Plot {
    if wood.family_at(den) is some(family) {
      family.is_stranded == not is_met(surveyed, den, :food)
    }
  }
}

// If the den had a family in `before`, and has no food in `after`, then the news says so.
pub spec fn is_named_if_unfed(before: Wood, den: Plot, after: Wood, news: [News]) -> Bool {
  family = before.family_at(den) else return true
  is_met(after, den, :food) or any item in news {
    item.den == den and item.family == family and item.is_about_hunger()
  }
}

// The family did live there, and the den has no food. Windfall is blamed if it had some until the
// wind came, and otherwise cutting, if it had some when the year began.
pub spec fn is_true_of_food(before: Wood, item: News, history: History) -> Bool {
  culprit: Cause? = if is_met(history.before_wind, item.den, :food) {
    :windfall
  } else if is_met(history.before_cutting, item.den, :food) {
    :cutting
  } else {
    none
  }

  before.family_at(item.den) == item.family
    and not is_met(history.after_wind, item.den, :food)
    and match item.event {
      :stranded(cause, _) => cause == culprit
      :escaped(cause, to) => cause == culprit and is_met(history.after_wind, to, :food)
      :starved => not is_met(history.before_cutting, item.den, :food)
      else => false
    }
}

// The family lives in this den, and is as it was, but for being stranded or not.
spec fn lives_at(wood: Wood, den: Plot, family: Family) -> Bool {
  wood.family_at(den) is some(resident)
    and resident == Family { ..family, is_stranded: resident.is_stranded }
}

// In the breeding season, a den only loses a family that's reported dead, and a family that's put
// at risk is warned.
spec fn is_fair_season(before: Family?, after: Family?, news: [News]) -> Bool {
  was = before else return after is none
  if was.is_stranded { return after == was }
  family = after else return is_reported_dead(was, news)
  family.number == was.number and is_warned(family, news)
}

// The families that haven't had their turn are still in their dens.
spec fn are_at_home(wood: Wood, queue: [(Plot, Family)], turn: Int) -> Bool {
  every i in 0..queue.size { i < turn or wood.family_at(queue[i].0) == queue[i].1 }
}
