// Times a cruise in woods with a tree on every plot, which is more than any game can plant.
import random
import /src/cruise { cruise }
import /src/game { Game }
import /src/habitat { has_access }
import /src/plot { all_plots }
import /src/risk { nobody_is_at_risk }
import /src/tree { Den, Family, Tree }
import /src/wood { Wood }

// A cruise should take a second or two. The rest allows for a slow or busy machine.
const time_limit = 5s

fn crowded_game(family_count: Size) -> Game {
  var wood = Wood {}, number = 0
  for plot in all_plots() {
    invariant nobody_is_at_risk(wood)

    wood.trees[plot] = if plot.column is 5 | 7 | 8 {
      Tree { species: :willow, height: 15 }
    } else {
      Tree { species: :spruce, height: 32 }
    }

    if plot.column % 3 == 0 and plot.row % 3 == 0 {
      wood.trees[plot].den = Den { kind: :box }
      if number < family_count { wood.set_family(plot, Family { number }) }
      number += 1
    }
  }

  if not wood.homes().all(den => has_access(wood, den, :food)) {
    panic("every family starts with food")
  }

  Game.in_wood(wood, random.new(1))
}

fn is_quick(game: Game) -> Bool {
  start = Clock.monotonic()
  Console.print(cruise(game))
  elapsed = Clock.monotonic() - start
  Console.print("That took {elapsed}.")
  elapsed < time_limit
}

fn main() -> u8 {
  for family_count in [4, 8, 15] {
    var game = crowded_game(family_count)
    if not is_quick(game) { return 1 }

    // With no food left, each family tries every empty den.
    for plot in all_plots() {
      if game.wood.trees[plot].bears_food() { game.mark(plot) }
    }

    if not is_quick(game) { return 1 }

    // Once the food and the empty dens have gone, each family tries every place for a box.
    for den in game.wood.dens() {
      if game.wood.family_at(den) is none { game.mark(den) }
    }

    game.fell_marked()
    if not is_quick(game) { return 1 }
  }

  0
}
