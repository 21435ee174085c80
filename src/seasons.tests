// Helpers that take the families of a drawn wood through their seasons, with no growth or luck.
import ./blame { History }
import ./breeding { breed }
import ./drawings { plots }
import ./escapes { seek_food }
import ./family_news { Event, News }
import ./wood { Wood }

// The wood once the trees in `cut` have been felled, and then those in `blown` have come down.
pub fn year_in(wood: Wood, cut: Str = "", blown: Str = "") -> History {
  before_wind = wood.without(Set.of(plots(cut)))
  History {
    before_cutting: wood,
    before_wind,
    after_wind: before_wind.without(Set.of(plots(blown))),
  }
}

pub fn after_seeking_food(history: History) -> (Wood, List<Event>) {
  var wood = history.after_wind
  news = seek_food(edit wood, history)
  (wood, news.map(item => item.event))
}

pub fn breed_in(edit wood: Wood, cut: Str = "") -> List<News> {
  history = year_in(wood, cut)
  wood = history.after_wind
  breed(edit wood, history)
}

// Returns the news of the first family in the drawing.
pub fn year_of_first_family(history: History) -> List<Event> {
  var wood = history.after_wind
  moves = seek_food(edit wood, history)
  births = breed(edit wood, history)
  (moves + births).filter(item => item.family.number == 0).map(item => item.event)
}
