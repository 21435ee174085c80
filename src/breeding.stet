// The second season, in which each family has a litter or comes a year closer to dying out.
import random { Rng }
import ./blame { History, missing_mates }
import ./families { are_at_home, by_seniority, stranded_means_unfed }
import ./family_news { Event, Hardship, News, is_named, is_reported_dead }
import ./habitat { is_met, sources }
import ./plot { Plot }
import ./risk { is_on_last_chance, is_warned }
import ./tree { Family, max_barren_years }
import ./wood { Wood, same_trees }

pub const willows_per_litter = 2

// Each family that isn't stranded tries for a litter. Older families choose their willows first.
// If a family has no mate, `missing_mates` replays two supposed years to find what's to blame.
pub fn breed(edit wood: Wood, history: History) -> List<News> {
  proved require history.is_consistent()
  proved require stranded_means_unfed(wood, history.after_wind)
  claim same_trees(old wood, wood)
  claim stranded_means_unfed(wood, history.after_wind)
  claim every item in result { not item.is_about_hunger() }

  // Every family that has food is named, and is said to lack a mate exactly when it does.
  claim every den: Plot {
    if (old wood).family_at(den) is some(family) and not family.is_stranded {
      is_named(family, den, result)
    }
  }

  claim every item in result { item.lacks_mate() == not is_met(old wood, item.den, :mate) }
  claim every item in result {
    if item.event is :died_out(_) {
      (old wood).family_at(item.den) == item.family and is_on_last_chance(item.family)
    }
  }

  claim every den: Plot {
    is_fair_season((old wood).family_at(den), wood.family_at(den), result)
  }

  spring = wood  // A family that dies out this year is still a mate to the others.
  lonely = missing_mates(spring, history)
  var news = List<News>(), eaten = Set<Plot>()
  queue = by_seniority(spring)
  for turn, (den, family) in queue {
    invariant every i in 0..turn {
      queue[i].1.is_stranded or is_named(queue[i].1, queue[i].0, news)
    }

    invariant are_at_home(wood, queue, turn)
    invariant every plot: Plot {
      is_fair_season(spring.family_at(plot), wood.family_at(plot), news)
        or any i in turn..queue.size { queue[i].0 == plot }
    }

    if family.is_stranded { continue }
    willows = sources(spring, den, :food).filter(willow => not eaten.has(willow))
    event: Event = if lonely.get(den) is some(hardship) {
      go_without_litter(edit wood, den, family, hardship)
    } else if willows.size < willows_per_litter {
      go_without_litter(edit wood, den, family, :too_few_willows(willows_per_litter - willows.size))
    } else {
      eaten.extend(willows[..willows_per_litter])
      wood.set_family(den, Family { ..family, barren_years: 0 })
      :litter
    }

    news.push(News { family, den, event })
  }

  news
}

fn go_without_litter(edit wood: Wood, den: Plot, family: Family, hardship: Hardship) -> Event {
  barren_years = family.barren_years + 1
  if barren_years >= max_barren_years {
    wood.set_family(den, none)
    return :died_out(hardship)
  }

  wood.set_family(den, Family { ..family, barren_years })
  :no_litter(hardship, max_barren_years - barren_years)
}

// Returns the number of kits in each den that had a litter. Nothing else that the families do is
// left to chance, which is what lets their year be forecast.
pub fn draw_litter_sizes(births: [News], edit rng: Rng) -> Map<Plot, Size> {
  var sizes = Map<Plot, Size>()
  for birth in births {
    if birth.event == :litter { sizes[birth.den] = rng.between(2, 4) }
  }

  sizes
}

// In the breeding season, a den only loses a family that's reported dead, and a family that's put
// at risk is warned.
spec fn is_fair_season(before: Family?, after: Family?, news: [News]) -> Bool {
  was = before else return after is none
  if was.is_stranded { return after == was }
  family = after else return is_reported_dead(was, news)
  family.number == was.number and is_warned(family, news)
}
