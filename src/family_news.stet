// What can happen to a family in a year. The survey and the outlook each put it in their own words.
import ./plot { Plot }
import ./tree { Family }

// A line of the survey. `den` is where the family was when it happened.
pub data News { family: Family, den: Plot, event: Event }

// `years_left` is how many more years without a litter it would take for the family to die out.
pub type Event =
  | stranded(Cause, years_left: Size)
  | escaped(Cause?, to: Plot)  // There's no cause if only last year is to blame.
  | starved
  | litter
  | no_litter(Hardship, years_left: Size)
  | died_out(Hardship)
  | settled(parent: Family)

pub type Hardship = no_mate(Cause?) | too_few_willows(short: Size)

pub type Cause = cutting | windfall

pub fn count_litters(news: [News]) -> Size { news.count(item => item.event == :litter) }

pub spec fn News.is_about_hunger(self) -> Bool {
  @event is :stranded(_, _) | :escaped(_, _) | :starved
}

pub spec fn News.lacks_mate(self) -> Bool {
  @event is :no_litter(:no_mate(_), _) | :died_out(:no_mate(_))
}

pub spec fn is_named(family: Family, den: Plot, news: [News]) -> Bool {
  any item in news { item.den == den and item.family == family }
}

pub spec fn is_reported_dead(family: Family, news: [News]) -> Bool {
  any item in news {
    item.family.number == family.number and item.event is :starved | :died_out(_)
  }
}
