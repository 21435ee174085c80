// Simple players for the tests. Each does one year's work, short of ending the year.
import ./game { Game, box_cost, living_cost, seedling_cost, seedlings_per_year }
import ./habitat { has_access }
import ./isolation { isolated_dens }
import ./plot { Plot, all_plots }
import ./tree { Species }

pub type Forester =
  | careless  // Sells the tallest trees whatever the warning says, and replants spruce.
  | miserly   // Heeds the warnings, but buys nothing.
  | careful   // Heeds the warnings, plants where the wood is thin, and hangs boxes.

pub fn Forester.work(self, edit game: Game) {
  supplies = seedlings_per_year * seedling_cost
  match self {
    :careless => {
      earn(edit game, living_cost + supplies, heeds_warnings: false)
      for plot in all_plots() {
        game.plant(:spruce, plot) catch _ {}
      }
    }
    :miserly => earn(edit game, living_cost, heeds_warnings: true)
    :careful => {
      earn(edit game, living_cost + supplies + box_cost, heeds_warnings: true)
      plant_for_squirrels(edit game)
      hang_a_box(edit game)
    }
  }

  // Even a forester who heeds the warnings would rather ignore them than go broke.
  earn(edit game, living_cost, heeds_warnings: false)
}

fn earn(edit game: Game, target: Int, heeds_warnings: Bool) {
  tallest_first = game.wood.trees.keys().sorted_by(plot => -game.wood.trees[plot].height)
  for plot in tallest_first {
    if game.cash() + game.quote() >= target { break }
    if heeds_warnings and not game.wood.trees[plot].can_hold_box() { continue }
    game.mark(plot) catch _ { continue }
    if heeds_warnings and not isolated_dens(game).is_empty() { game.unmark(plot) }
  }

  game.fell_marked()
}

fn plant_for_squirrels(edit game: Game) {
  for seedling in 0..seedlings_per_year {
    if game.cash() - seedling_cost < living_cost { return }
    willows = game.wood.trees.count((_, tree) => tree.species == :willow)
    species: Species = if seedling == 0 and willows < 14 { :willow } else { :spruce }
    places = all_plots().filter(plot => {
      is_bare = not game.wood.trees.has(plot) and not game.wood.brook.has(plot)
      is_bare and (species != :willow or game.wood.is_bank(plot))
    })

    if places.max_by(plot => usefulness(game, plot)) is some(plot) { game.plant(species, plot) }
  }
}

// Prefers a plot that's near several dens, and most of all one that's beside a lone den.
fn usefulness(game: Game, plot: Plot) -> Int {
  game.wood.homes().sum(den => {
    company = game.wood.trees.count((other, _) => other.touches(den))
    max(60 - den.distance(plot), 0) * (9 - company)
  })
}

fn hang_a_box(edit game: Game) {
  wood = copy game.wood
  if game.cash() - box_cost < living_cost or wood.dens().size > wood.homes().size + 1 { return }
  places = wood.trees.keys().filter(plot => {
    wood.trees[plot].can_hold_box()
      and wood.den_near(plot) is none
      and has_access(wood, plot, :mate)
  })

  if places.min_by(plot => wood.trees[plot].height) is some(plot) { game.hang_box(plot) }
}
