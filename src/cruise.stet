// Judges each tree as if it alone were added to the marks.
import ./cut_notice { harms }
import ./cutting { price }
import ./forecast { Forecast, usual_year_count }
import ./game { Game }
import ./map
import ./plot { Plot }
import ./prose { dollars }

const max_best_trees = 5

pub table Sign | badge: Char {
  family       | '@'
  marked       | 'x'
  isolates     | '!'
  costs        | '-'
  safe         | '+'
}

pub fn cruise(game: Game) -> Text {
  signs = judge_trees(game)
  best = best_safe_trees(game, signs).map(plot => "{plot} {dollars(price_at(game, plot))}")
  """
    {map.draw(game.wood, (plot, _) => signs[plot].badge)}
    As your next mark: ! isolates a den  - costs litters or families  + safe
    Best safe trees: {if best.is_empty() { "none" } else { best.join(", ") }}
    """
}

pub fn judge_trees(game: Game) -> Map<Plot, Sign> {
  known_harms = harms(game)
  baseline = game.forecast_with_cut(usual_year_count)
  Map.of(game.wood.trees.keys(), plot => (plot, judge(game, plot, known_harms, baseline)))
}

// `known_harms` and `baseline` are what the marks would bring without this tree.
fn judge(game: Game, plot: Plot, known_harms: Map<Plot, Text>, baseline: Forecast) -> Sign {
  if game.wood.family_at(plot) is not none { return :family }
  if game.marked.has(plot) { return :marked }

  trial = with_mark(game, plot)
  if harms(trial).any((den, harm) => known_harms.get(den) != harm) { return :isolates }

  forecast = trial.forecast_with_cut(usual_year_count)
  is_worse = forecast.litters() < baseline.litters() or forecast.thriving() < baseline.thriving()
  if is_worse { :costs } else { :safe }
}

fn with_mark(game: Game, plot: Plot) -> Game {
  var trial = copy game
  trial.mark(plot) catch _ { panic("a tree with no family can be marked") }
  trial
}

fn best_safe_trees(game: Game, signs: Map<Plot, Sign>) -> List<Plot> {
  safe = signs.keys().filter(plot => signs[plot] == :safe)
  safe.sorted_by(plot => (-price_at(game, plot), plot)).first_items(max_best_trees)
}

fn price_at(game: Game, plot: Plot) -> Int { price(game.wood.trees[plot].height, game.market) }
