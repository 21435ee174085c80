// What a cut would do to each family if the year ended at once, with no windfall and no new hollow.
import ./area { linked_area }
import ./families { has_died_out, has_starved, is_left_hungry }
import ./game { Game }
import ./habitat { has_access, is_met }
import ./plot { Plot }
import ./routes { has_route }
import ./weather
import ./wood { Wood, suits_box }

pub table Peril | words: Str {
  starving      | "would starve this year"
  dying_out     | "would die out this year"
  trapped       | "could no longer escape to a new box"
}

// Returns each peril that felling the marked trees would bring, by the family's present den.
pub fn perils(game: Game) -> Map<Plot, Peril> {
  claim every den, _ in result { game.wood.family_at(den) is not none }
  claim every den in game.wood.homes() {
    (result.get(den) == :starving)
      == (has_starved(den, game.prospect_with_cut().quiet_year().news)
        and not has_starved(den, game.prospect().quiet_year().news))
  }

  with_cut = game.prospect_with_cut().quiet_year().news
  without_cut = game.prospect().quiet_year().news
  var found = Map<Plot, Peril>()
  for den, tree in game.wood.trees {
    family = tree.family() else continue
    if has_starved(den, with_cut) and not has_starved(den, without_cut) {
      found[den] = :starving
    } else if has_died_out(family, with_cut)
        and not has_died_out(family, without_cut)
        and not has_starved(den, without_cut) {
      found[den] = :dying_out
    } else if is_left_hungry(den, with_cut)
        and not has_access(game.wood, den, :food)
        and has_box_site(game.wood, den)
        and not has_box_site(game.wood.without(game.marked), den) {
      found[den] = :trapped
    }
  }

  found
}

// Whether a box could go up now that the den's family could escape to, if no rival took it first.
fn has_box_site(wood: Wood, den: Plot) -> Bool {
  claim result == any site: Plot { is_box_site(wood, den, site) }

  spring = weather.grown(wood)
  in_reach = linked_area(spring, den, :outward)
  wood.trees.any((site, tree) => {
    in_reach.has(site)
      and tree.can_hold_box()
      and wood.den_near(site) is none
      and has_access(spring, site, :food)
  })
}

spec fn is_box_site(wood: Wood, den: Plot, site: Plot) -> Bool {
  spring = weather.grown(wood)
  suits_box(wood, site) and is_met(spring, site, :food) and has_route(spring, den, site)
}
