// Whether cutting or windfall is to blame when a family has no food or no mate.
import ./cutting { loses }
import ./escapes { seek_food }
import ./families { by_seniority, stranded_means_unfed }
import ./family_news { Cause, Hardship }
import ./habitat { has_access, is_met }
import ./plot { Plot }
import ./tree { Den, Family }
import ./weather
import ./wood { Wood, same_families }

// The wood at three points in the year, which show what's to blame for a loss.
pub data History { before_cutting: Wood, before_wind: Wood, after_wind: Wood }

// Returns what took the den's last round trip to food, if that happened this year.
pub fn blame_for_food(history: History, den: Plot) -> Cause? {
  if loses(history.before_wind, history.after_wind, den, :food) { return :windfall }
  if loses(history.before_cutting, history.before_wind, den, :food) { return :cutting }
  none
}

// Returns the den of each family that has food but no mate, with what's to blame for that.
//
// Families move house before they breed, so the blame can't be read off one den, as it is for food.
// The escapes are replayed in two supposed years: a calm one, in which no tree blew down, and an
// uncut one, in which none was felled either. Windfall is blamed if the family has a mate in the
// first, and otherwise cutting, if it has one in the second.
pub fn missing_mates(spring: Wood, history: History) -> Map<Plot, Hardship> {
  proved require history.is_consistent()
  claim every _, hardship in result { hardship is :no_mate(_) }
  claim every den: Plot {
    if spring.family_at(den) is some(family) and not family.is_stranded {
      result.has(den) == not is_met(spring, den, :mate)
    }
  }

  lonely = by_seniority(spring)
    .filter(((den, family)) => not family.is_stranded and not has_access(spring, den, :mate))

  // This is only for speed. The replays are slow, and a cruise comes here for each year that it
  // forecasts for each tree, usually with no family lonely.
  if lonely.is_empty() { return Map() }

  calm_spring = supposed_spring(history, history.before_wind)
  uncut_spring = supposed_spring(history, uncut_wood(history))
  var missing = Map<Plot, Hardship>()
  for (den, family) in lonely {
    missing[den] = :no_mate(blame_for_mate(calm_spring, uncut_spring, family))
  }

  missing
}

fn blame_for_mate(calm_spring: Wood, uncut_spring: Wood, family: Family) -> Cause? {
  if has_mate(calm_spring, family) { return :windfall }
  if has_mate(uncut_spring, family) { return :cutting }
  none
}

// The family may have moved house, or starved, so this asks about the den that it has in this wood.
fn has_mate(spring: Wood, family: Family) -> Bool {
  spring.home_of(family) is some(home) and has_access(spring, home, :mate)
}

// Returns the wood as it would be before the wind, if no tree had been felled this year.
fn uncut_wood(history: History) -> Wood {
  proved require history.is_consistent()
  claim same_families(history.before_cutting, result)

  var wood = weather.grown(history.before_cutting)
  for plot, tree in history.before_wind.trees {
    // No seedling can hold a box, so a tree that has a den is the one that began the year there.
    if tree.den is not none or not wood.trees.has(plot) { wood.trees[plot] = tree }
  }

  wood
}

// Returns the wood after the escapes, if it had grown like this and no tree had blown down.
fn supposed_spring(history: History, take wood: Wood) -> Wood {
  proved require history.is_consistent() and same_families(history.before_cutting, wood)

  for hollow in history.after_wind.dens().filter(den => not history.before_wind.has_den(den)) {
    if wood.den_near(hollow) is none { wood.trees[hollow].den = Den { kind: :hollow } }
  }

  calm_year = History { ..history, before_wind: wood, after_wind: wood }
  _ = seek_food(edit wood, calm_year)
  wood
}

// Neither the saw nor the wind took a family, and only the stranded ones began without food.
pub spec fn History.is_consistent(self) -> Bool {
  same_families(@before_cutting, @before_wind)
    and same_families(@before_wind, @after_wind)
    and stranded_means_unfed(@before_cutting, @before_cutting)
}
