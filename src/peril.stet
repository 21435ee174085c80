// What a cut would do to each family if the year ended at once, with no windfall and no new hollow.
import ./area { linked_area }
import ./cutting { is_cut_off }
import ./family_news { News }
import ./game { Game }
import ./habitat { has_access, is_met }
import ./plot { Plot }
import ./routes { has_route }
import ./tree { Family }
import ./weather
import ./wood { Wood, suits_box }

pub table Peril | words: Str {
  starving      | "would starve this year"
  dying_out     | "would die out this year"
  trapped       | "could no longer escape to a new box"
}

// Returns each peril that felling the marked trees would bring, by the family's present den.
pub fn perils(game: Game) -> Map<Plot, Peril> {
  claim every den: Plot { result.get(den) == peril_at(game, den) }

  with_cut = game.prospect_with_cut().quiet_year().news
  without_cut = game.prospect().quiet_year().news
  var found = Map<Plot, Peril>()
  for den, _ in game.wood.trees {
    invariant every plot: Plot {
      found.get(plot)
        == if _rest.has(plot) { none } else { peril_in_news(game, plot, with_cut, without_cut) }
    }

    if peril_in_news(game, den, with_cut, without_cut) is some(peril) { found[den] = peril }
  }

  found
}

// Returns what `perils` has for one den. Specs call this in its place, since an optional result
// needs no proof that the call returns.
pub fn peril_at(game: Game, den: Plot) -> Peril? {
  // A cut that blocks a rescue always isolates the den, if only by taking its food.
  claim if blocks_rescue(game, den, game.prospect_with_cut().quiet_year().news) {
    result is not none or is_cut_off(game.wood, game.marked, den)
  }

  peril_in_news(
    game,
    den,
    game.prospect_with_cut().quiet_year().news,
    game.prospect().quiet_year().news,
  )
}

// Compares the news of the year with the cut and without it, for the family in this den.
pub fn peril_in_news(game: Game, den: Plot, with_cut: [News], without_cut: [News]) -> Peril? {
  claim if game.wood.family_at(den) is some(family) {
    (result == :starving) == (has_starved(den, with_cut) and not has_starved(den, without_cut))
      and (result == :dying_out)
        == (has_died_out(family, with_cut)
          and not has_died_out(family, without_cut)
          and not has_starved(den, without_cut)
          and result != :starving)
      and (result == :trapped)
        == (blocks_rescue(game, den, with_cut)
          and not is_met(game.wood, den, :food)
          and result is not some(:starving | :dying_out))
  } else {
    result is none
  }

  family = try game.wood.family_at(den)
  starves_anyway = has_starved(den, without_cut)
  dies_anyway = starves_anyway or has_died_out(family, without_cut)
  if has_starved(den, with_cut) and not starves_anyway { return :starving }
  if has_died_out(family, with_cut) and not dies_anyway { return :dying_out }

  is_trapped = is_left_hungry(den, with_cut)
    and not has_access(game.wood, den, :food)
    and has_box_site(game.wood, den)
    and not has_box_site(game.wood.without(game.marked), den)
  if is_trapped { :trapped } else { none }
}

pub fn has_starved(den: Plot, news: [News]) -> Bool {
  news.any(item => item.den == den and item.event == :starved)
}

// This goes by the family, which may have escaped to another den first.
pub fn has_died_out(family: Family, news: [News]) -> Bool {
  news.any(item => item.family.number == family.number and item.event is :died_out(_))
}

fn is_left_hungry(den: Plot, news: [News]) -> Bool {
  news.any(item => item.den == den and item.event is :stranded(_, _) | :starved)
}

// Whether a box could go up now that the den's family could escape to, if no rival took it first.
fn has_box_site(wood: Wood, den: Plot) -> Bool {
  claim result == any site: Plot { is_box_site(wood, den, site) }

  spring = weather.grown(wood)
  in_reach = linked_area(spring, den, :outward)
  wood.trees.any((site, tree) => {
    in_reach.has(site)
      and tree.can_hold_box()
      and wood.den_near(site) is none
      and has_access(spring, site, :food)
  })
}

spec fn is_box_site(wood: Wood, den: Plot, site: Plot) -> Bool {
  spring = weather.grown(wood)
  suits_box(wood, site) and is_met(spring, site, :food) and has_route(spring, den, site)
}

// The cut would leave the den's family stranded or starving, and take its last box site.
spec fn blocks_rescue(game: Game, den: Plot, with_cut: [News]) -> Bool {
  is_left_hungry(den, with_cut)
    and (any site: Plot { is_box_site(game.wood, den, site) })
    and every site: Plot { not is_box_site(game.wood.without(game.marked), den, site) }
}
