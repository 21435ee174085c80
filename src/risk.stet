// Terms for the claims that no family dies unless the survey before warned of that very end.
import ./family_news { News }
import ./plot { Plot }
import ./tree { Family, max_barren_years }
import ./wood { Wood }

// The family could be gone after one more year.
pub spec fn is_at_risk(family: Family) -> Bool { family.is_stranded or is_on_last_chance(family) }

pub spec fn is_on_last_chance(family: Family) -> Bool {
  family.barren_years + 1 >= max_barren_years
}

pub spec fn nobody_is_at_risk(wood: Wood) -> Bool {
  every den: Plot {
    if wood.family_at(den) is some(family) { not is_at_risk(family) }
  }
}

// The news warns of each way that next year could take the family.
pub spec fn is_warned(family: Family, news: [News]) -> Bool {
  (not family.is_stranded or is_warned_of_starving(family, news))
    and (not is_on_last_chance(family) or is_warned_of_dying_out(family, news))
}

pub spec fn is_warned_of_starving(family: Family, news: [News]) -> Bool {
  any item in news {
    item.family.number == family.number and item.event is :stranded(_, _)
  }
}

pub spec fn is_warned_of_dying_out(family: Family, news: [News]) -> Bool {
  any item in news {
    item.family.number == family.number and item.event is :no_litter(_, 1) | :stranded(_, 1)
  }
}
