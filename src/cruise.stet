// Judges each tree as if it alone were added to the marks.
import ./cutting { price }
import ./forecast { Totals, usual_year_count }
import ./game { Game }
import ./isolation {
  Isolation, isolated_dens, isolates_no_den, isolation_of, lists_isolated_dens,
  no_two_isolations_read_alike, right_words,
}
import ./map
import ./plot { Plot }
import ./prose { dollars }

const max_best_trees = 5

table Sign | badge: Char {
  family   | '@'
  marked   | 'x'
  isolates | '!'
  costs    | '-'
  safe     | '+'
}

pub fn cruise(game: Game) -> Text {
  signs = tree_signs(game)
  best = best_safe_trees(game, signs).map(plot => "{plot} {dollars(price_at(game, plot))}")
  """
    {map.draw(game.wood, (plot, _) => signs[plot].badge)}
    As your next mark: ! isolates a den  - costs litters or families  + safe
    Best safe trees: {if best.is_empty() { "none" } else { best.join(", ") }}
    """
}

fn tree_signs(game: Game) -> Map<Plot, Sign> {
  claim every plot: Plot { result.has(plot) == game.wood.trees.has(plot) }
  claim every plot: Plot {
    if result.has(plot) { result[plot] == right_sign(game, plot) }
  }

  isolated = isolated_dens(game)
  baseline = game.forecast_with_cut(usual_year_count).totals()
  var signs = Map<Plot, Sign>()
  for plot, _ in game.wood.trees {
    invariant every judged: Plot {
      if signs.has(judged) { signs[judged] == right_sign(game, judged) }
    }

    signs[plot] = sign_for(game, plot, isolated, baseline)
  }

  signs
}

// `isolated` and `baseline` are what the marks would bring without this tree.
fn sign_for(game: Game, plot: Plot, isolated: Map<Plot, Isolation>, baseline: Totals) -> Sign {
  proved require lists_isolated_dens(game, isolated)
  proved require baseline == game.forecast_with_cut(usual_year_count).totals()
  claim result == right_sign(game, plot)

  if game.wood.family_at(plot) is not none { return :family }
  if game.marked.has(plot) { return :marked }

  trial = with_mark(game, plot)
  proof no_two_isolations_read_alike()
  if isolated_dens(trial).any((den, how) => isolated.get(den) != how) { return :isolates }

  totals = trial.forecast_with_cut(usual_year_count).totals()
  is_worse = totals.litters < baseline.litters or totals.thriving < baseline.thriving
  if is_worse { :costs } else { :safe }
}

fn with_mark(game: Game, plot: Plot) -> Game {
  var trial = copy game
  trial.mark(plot) catch _ { panic("a tree with no family can be marked") }
  trial
}

fn best_safe_trees(game: Game, signs: Map<Plot, Sign>) -> List<Plot> {
  safe = signs.keys().filter(plot => signs[plot] == :safe)
  safe.sorted_by(plot => (-price_at(game, plot), plot)).first_items(max_best_trees)
}

fn price_at(game: Game, plot: Plot) -> Int { price(game.wood.trees[plot].height, game.market) }

spec fn right_sign(game: Game, plot: Plot) -> Sign {
  if game.wood.family_at(plot) is not none { return :family }
  if game.marked.has(plot) { return :marked }
  if has_new_den_line(game, with_mark(game, plot)) { return :isolates }

  before = game.forecast_with_cut(5).totals()
  after = with_mark(game, plot).forecast_with_cut(5).totals()
  is_no_worse = after.litters >= before.litters and after.thriving >= before.thriving
  if is_no_worse { :safe } else { :costs }
}

// The question for `after` has a line for an isolated den that the one for `before` lacks.
spec fn has_new_den_line(before: Game, after: Game) -> Bool {
  any den: Plot {
    isolation_of(after, den) is some(now)
      and not (isolation_of(before, den) is some(was) and right_words(was) == right_words(now))
  }
}

// If the marks isolate no den, they still don't after one more that's shown as + or -.
pub proof fn heeding_a_cruise_isolates_no_den(game: Game, plot: Plot) {
  require game.wood.trees.has(plot)
  claim if isolates_no_den(game) and right_sign(game, plot) is :safe | :costs {
    isolates_no_den(with_mark(game, plot))
  }
}
