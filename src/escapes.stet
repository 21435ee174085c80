// The first season, in which each family looks for food, and the older ones look first.
import ./blame { History, blame_for_food }
import ./families { are_at_home, by_seniority, new_home, stranded_means_unfed }
import ./family_news { Cause, Event, News, is_reported_dead }
import ./habitat { has_access, is_met, same_trees_give_same_food }
import ./plot { Plot }
import ./risk { is_warned }
import ./tree { Family, max_barren_years }
import ./wood { Wood, same_trees }

// A family with no usable food moves house if it can. If it can't, its stores last one winter.
pub fn seek_food(edit wood: Wood, history: History) -> List<News> {
  proved require same_trees(wood, history.after_wind)
  proved require stranded_means_unfed(wood, history.before_cutting)
  claim same_trees(wood, history.after_wind)
  claim stranded_means_unfed(wood, history.after_wind)

  // Every family that has no food is named, and all that's said is true.
  claim every den: Plot { is_named_if_unfed(old wood, den, history.after_wind, result) }
  claim every item in result {
    item.is_about_hunger() and is_true_of_food(old wood, item, history)
  }

  // No family comes from nowhere, or goes without a word. One that's stranded now is warned.
  claim every den: Plot {
    if wood.family_at(den) is some(family) {
      any home: Plot { lives_at(old wood, home, family) }
    }
  }

  claim every den: Plot {
    if (old wood).family_at(den) is some(family) {
      is_reported_dead(family, result) or any home: Plot { lives_at(wood, home, family) }
    }
  }

  claim every den: Plot {
    if wood.family_at(den) is some(family) and family.is_stranded { is_warned(family, result) }
  }

  var news = List<News>()
  queue = by_seniority(wood)
  for turn, (den, family) in queue {
    invariant same_trees(wood, history.after_wind)
    invariant are_at_home(wood, queue, turn)

    invariant every plot: Plot {
      if wood.family_at(plot) is some(resident) {
        any home: Plot { lives_at(old wood, home, resident) }
      }
    }

    // Each family is fed, or is stranded and warned, or is still waiting for its turn.
    invariant every plot: Plot {
      if wood.family_at(plot) is some(resident) {
        (resident.is_stranded != is_met(history.after_wind, plot, :food)
            and (not resident.is_stranded or is_warned(resident, news)))
          or any i in turn..queue.size { queue[i].0 == plot }
      }
    }

    invariant every i in 0..turn {
      is_named_if_unfed(old wood, queue[i].0, history.after_wind, news)
    }

    invariant every item in news {
      item.is_about_hunger() and is_true_of_food(old wood, item, history)
    }

    // A family that has had its turn is in its own den or a refuge, where no later turn moves it.
    invariant every i in 0..turn {
      is_reported_dead(queue[i].1, news) or any plot: Plot {
        lives_at(wood, plot, queue[i].1)
          and (plot == queue[i].0 or is_met(history.after_wind, plot, :food))
      }
    }

    proof same_trees_give_same_food(wood, history.after_wind)
    fed = Family { ..family, is_stranded: false }
    if has_access(wood, den, :food) {
      wood.set_family(den, fed)
      continue
    }

    cause = blame_for_food(history, den)
    event: Event = if new_home(wood, den) is some(refuge) {
      wood.set_family(den, none)
      wood.set_family(refuge, fed)
      :escaped(cause, refuge)
    } else if family.is_stranded {
      wood.set_family(den, none)
      :starved
    } else {
      wood.set_family(den, Family { ..family, is_stranded: true })

      // The panic can't be reached.
      prove cause is not none
      culprit = cause else panic("a family that isn't stranded starts the year with food")
      :stranded(culprit, max_barren_years - family.barren_years)
    }

    news.push(News { family, den, event })
  }

  news
}

// If the den had a family in `before`, and has no food in `after`, then the news says so.
pub spec fn is_named_if_unfed(before: Wood, den: Plot, after: Wood, news: [News]) -> Bool {
  family = before.family_at(den) else return true
  is_met(after, den, :food) or any item in news {
    item.den == den and item.family == family and item.is_about_hunger()
  }
}

// The family did live there, and the den has no food. Windfall is blamed if it had some until the
// wind came, and otherwise cutting, if it had some when the year began.
pub spec fn is_true_of_food(before: Wood, item: News, history: History) -> Bool {
  culprit: Cause? = if is_met(history.before_wind, item.den, :food) {
    :windfall
  } else if is_met(history.before_cutting, item.den, :food) {
    :cutting
  } else {
    none
  }

  before.family_at(item.den) == item.family
    and not is_met(history.after_wind, item.den, :food)
    and match item.event {
      :stranded(cause, _) => cause == culprit
      :escaped(cause, to) => cause == culprit and is_met(history.after_wind, to, :food)
      :starved => not is_met(history.before_cutting, item.den, :food)
      else => false
    }
}

// The family lives in this den, and is as it was, but for being stranded or not.
spec fn lives_at(wood: Wood, den: Plot, family: Family) -> Bool {
  wood.family_at(den) is some(resident)
    and resident == Family { ..family, is_stranded: resident.is_stranded }
}
