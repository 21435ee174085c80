// The years ahead, if the player does nothing, no tree blows down and no hollow is dug.
import ./blame { History }
import ./breeding { breed, willows_per_litter }
import ./ending { last_year, thriving_families }
import ./escapes { seek_food }
import ./families { stranded_means_unfed }
import ./family_news { News, count_litters }
import ./habitat { growth_keeps_food, is_met, same_trees_give_same_food, sources }
import ./settling { disperse }
import ./weather
import ./wood { Wood, same_families }

pub type YearCount = Int where 1 <= it <= last_year

pub const usual_year_count: YearCount = 5

// All that the families' future depends on, apart from luck and the player.
pub type Prospect {
  pub readonly year: Int,
  wood_at_new_year: Wood,
  pub readonly wood: Wood,
  families_so_far: Size,
}
  claim same_families(@wood_at_new_year, @wood)
  claim stranded_means_unfed(@wood_at_new_year, @wood_at_new_year)

// How a year would go if it were quiet, in the sense of `Survey.was_quiet`.
// `spring` is the wood after the escapes, before any family dies out or settles.
pub data QuietYear { number: Int, news: List<News>, spring: Wood, end: Prospect }

pub data Forecast { years: List<QuietYear> } where years.size > 0

// All of a forecast's litters, and the families that are thriving when it ends.
pub data Totals { litters: Int, thriving: Size }

pub fn Prospect.new(
  year: Int,
  take wood_at_new_year: Wood,
  take wood: Wood,
  families_so_far: Size,
) -> Prospect {
  proved require same_families(wood_at_new_year, wood)
  proved require stranded_means_unfed(wood_at_new_year, wood_at_new_year)

  Prospect { year, wood_at_new_year, wood, families_so_far }
}

pub fn Prospect.forecast(self, count: YearCount) -> Forecast {
  claim identical(result.years[0], @quiet_year())
  claim every i in 1..result.years.size {
    identical(result.years[i], result.years[i - 1].end.quiet_year())
  }

  // It has all the years that were asked for, unless the game would end first.
  claim result.years.size <= count
  claim result.years.size == count or result.years[result.years.size - 1].is_last()
  claim every i in 1..result.years.size { not result.years[i - 1].is_last() }

  var years: List<QuietYear> = [@quiet_year()]
  while years.size < count and not years[years.size - 1].is_last() {
    years.push(years[years.size - 1].end.quiet_year())
  }

  Forecast { years }
}

pub fn Prospect.quiet_year(self) -> QuietYear {
  claim result.number == @year

  // With no wind, only a family that already lacks food can go hungry.
  claim every item in result.news {
    if item.is_about_hunger() {
      @wood.family_at(item.den) is not none and not is_met(@wood, item.den, :food)
    }
  }

  var wood = weather.grown(@wood), families_so_far = @families_so_far
  history = History { before_cutting: @wood_at_new_year, before_wind: wood, after_wind: wood }
  proof growth_keeps_food(@wood, wood)
  moves = seek_food(edit wood, history)
  spring = wood
  births = breed(edit wood, history)
  proof same_trees_give_same_food(wood, history.after_wind)
  settlers = disperse(edit wood, births, edit families_so_far)
  proof same_trees_give_same_food(wood, history.after_wind)

  end = Prospect { year: @year + 1, wood_at_new_year: wood, wood, families_so_far }
  QuietYear { number: @year, news: moves + births + settlers, spring, end }
}

// Whether the game would end with this year, however much money there was.
fn QuietYear.is_last(self) -> Bool { @number >= last_year or @end.wood.homes().is_empty() }

pub fn QuietYear.litters(self) -> Size { count_litters(@news) }

// Counts the willows that are food for some family, and that no litter takes.
pub fn QuietYear.spare_willows(self) -> Int {
  food = Set.of(@spring.homes().flat_map(den => sources(@spring, den, :food)))
  food.size - willows_per_litter * @litters()
}

pub fn QuietYear.thriving(self) -> Size { thriving_families(@end.wood) }

pub fn Forecast.totals(self) -> Totals {
  Totals {
    litters: @years.sum(year => Int(year.litters())),
    thriving: @years[@years.size - 1].thriving(),
  }
}
