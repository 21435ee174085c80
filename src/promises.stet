// The promises that take more than one move to keep. The game never runs this file. Each function
// plays some moves from any game, and is only here so that `stet prove` proves its claim.
//
// It's a part of session.stet so that a sale's promise can call the private commands there.
part of session

import ./forecast { YearCount }
import ./peril { has_died_out, has_starved, peril_at, peril_in_news }

// Whether a promise was kept. Only a proof can read the answer.
pub type Promise = ProofOnly<Bool>

// If the marked trees are felled and then years are ended, each goes as the outlook forecast, for
// as long as they're quiet.
pub fn forecast_comes_true(take game: Game, count: YearCount) -> Promise {
  claim result

  forecast = game.forecast_with_cut(count)
  game.fell_marked()
  for at, year in forecast.years {
    invariant if at < forecast.years.size {
      identical(forecast.years[at], game.prospect().quiet_year())
    }

    survey = game.end_year()
    if not survey.was_quiet() { return proof_only(true) }
    if survey.year != year.number or survey.news != year.news { return proof_only(false) }
    prove identical(game.wood, year.end.wood)
    if thriving_families(game.wood) != year.thriving() { return proof_only(false) }
  }

  proof_only(true)
}

// If the year ends at once and is quiet, just the families that were warned of a death meet it with
// the cut and escape it without.
pub fn deaths_come_as_warned(game: Game, den: Plot) -> Promise {
  claim result

  peril = peril_at(game, den)
  family = game.wood.family_at(den) else return proof_only(peril is none)

  var cut = copy game, spared = copy game
  cut.fell_marked()
  spared.unmark_all()

  with_cut = cut.end_year()
  without_cut = spared.end_year()
  if not with_cut.was_quiet() or not without_cut.was_quiet() { return proof_only(true) }
  prove with_cut.news == game.prospect_with_cut().quiet_year().news
  prove without_cut.news == game.prospect().quiet_year().news
  prove peril == peril_in_news(game, den, with_cut.news, without_cut.news)

  starves = has_starved(den, with_cut.news)
  dies_out = not starves and has_died_out(family, with_cut.news)
  starves_anyway = has_starved(den, without_cut.news)
  would_have_lived = not starves_anyway and not has_died_out(family, without_cut.news)
  proof_only(
    (peril == :starving) == (starves and not starves_anyway)
      and (peril == :dying_out) == (dies_out and would_have_lived)
  )
}

// With no marks, no refused plot and no isolated den, a sale leaves the very game that mark, cut
// and yes would, down to the luck that's to come. Otherwise it changes nothing.
pub fn sale_is_mark_cut_and_yes(game: Game, plots: List<Plot>) -> Promise {
  require not plots.is_empty()
  claim result

  var selling = Session { game }, by_hand = Session { game }
  _ = selling.sell(plots)

  _ = mark_each(edit by_hand.game, Set.of(plots).keys())
  should_sell = game.marked.is_empty()
    and plots.all(plot => by_hand.game.marked.has(plot))
    and cut_notice.warning(by_hand.game) is none
  _ = by_hand.ask_to_cut()
  _ = by_hand.cut()

  proof_only(identical(selling.game, if should_sell { by_hand.game } else { game }))
}
