// The slow model's account of a whole year, and of what's to blame in it.
import ./family_news { Cause }
import ./model { Model }
import ./plot { Plot }
import ./tree { Family }
import ./weather
import ./wood { Wood }

// The calm woods are as they'd be if no tree had blown down, and the uncut one as if none had been
// felled either. Spring comes after the escapes.
pub type Year {
  pub readonly start: Model,
  pub readonly calm: Model,
  pub readonly windy: Model,
  uncut_spring: Model,
  calm_spring: Model,
  pub readonly spring: Model,
}

// `worked` is the wood as the player left it.
pub fn Year.new(new_year: Wood, worked: Wood, blown_down: [Plot], new_hollows: [Plot]) -> Year {
  var restored = copy worked
  for plot in felled_plots(new_year, worked) { restored.trees[plot] = new_year.trees[plot] }
  var blown = copy worked
  blown.trees.retain((plot, _) => not blown_down.has(plot))

  start = Model(new_year)
  uncut = Model.with_hollows(weather.grown(restored), new_hollows)
  calm = Model.with_hollows(weather.grown(worked), new_hollows)
  windy = Model.with_hollows(weather.grown(blown), new_hollows)
  Year {
    uncut_spring: uncut.after_escapes(start),
    calm_spring: calm.after_escapes(start),
    spring: windy.after_escapes(start),
    start,
    calm,
    windy,
  }
}

pub fn felled_plots(new_year: Wood, worked: Wood) -> List<Plot> {
  new_year.trees.filter((plot, tree) => worked.trees.get(plot)?.height != tree.height).keys()
}

pub fn Year.blame_for_mate(self, family: Family) -> Cause? {
  for (cause, spring) in [(Cause.windfall, @calm_spring), (Cause.cutting, @uncut_spring)] {
    if spring.home_of(family) is some(home) and spring.has_mate(home) { return cause }
  }

  none
}
