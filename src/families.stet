// The squirrels' year: finding food, breeding and leaving home.
import ./cutting { loses }
import ./habitat { Need, has_access }
import ./plot { Plot }
import ./routes { can_reach }
import ./tree { Family }
import ./wood { Wood }

// The wood at three points in the year, which show what's to blame for a loss.
pub data History { before_cutting: Wood, before_wind: Wood, after_wind: Wood }

pub type Cause = cutting | windfall

// A line of the survey. `den` is where the family was when it happened.
pub data News { family: Family, den: Plot, event: Event }

pub type Event =
  | stranded(Cause)
  | escaped(Cause?, to: Plot)  // There's no cause if it was stranded last year.
  | starved

// A family with no usable food moves house if it can. If it can't, its stores last one winter.
pub fn seek_food(edit wood: Wood, history: History) -> List<News> {
  var news = List<News>()
  for (den, family) in by_seniority(wood) {
    fed = Family { ..family, is_stranded: false }
    if has_access(wood, den, :food) {
      wood.set_family(den, fed)
      continue
    }

    cause = blame(history, den, :food)
    event: Event = if new_home(wood, den) is some(refuge) {
      wood.set_family(den, none)
      wood.set_family(refuge, fed)
      :escaped(cause, refuge)
    } else if family.is_stranded {
      wood.set_family(den, none)
      :starved
    } else {
      wood.set_family(den, Family { ..family, is_stranded: true })
      :stranded(cause else panic("a family that isn't stranded starts the year with food"))
    }

    news.push(News { family, den, event })
  }

  news
}

// Returns what took the den's last round trip to food or to a mate, if that happened this year.
fn blame(history: History, den: Plot, need: Need) -> Cause? {
  if loses(history.before_wind, history.after_wind, den, need) { return :windfall }
  if loses(history.before_cutting, history.before_wind, den, need) { return :cutting }
  none
}

// Returns the nearest empty den that has food. Moving house needs no way back.
fn new_home(wood: Wood, from: Plot) -> Plot? {
  wood.dens()
    .filter(den => wood.family_at(den) is none and can_reach(wood, from, den))
    .filter(den => has_access(wood, den, :food))
    .min_by(den => from.distance(den))
}

fn by_seniority(wood: Wood) -> List<(Plot, Family)> {
  wood.trees
    .filter_map((plot, tree) => (plot, try tree.family()))
    .sorted_by(((_, family)) => family.number)
}
