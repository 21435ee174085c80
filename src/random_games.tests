// Random woods, and games in them, for the audits.
import random { Rng }
import ./foresters { Forester }
import ./game { Game }
import ./model { Model }
import ./plot { all_plots }
import ./tree { Den, Family, Tree }
import ./wood { Wood }

// A narrow strip that's crowded with dens, where one lost tree often sends a family on its way.
pub fn fragile_wood(edit rng: Rng) -> Wood {
  var wood = Wood {}, number = 0
  for plot in all_plots() {
    if plot.row > 1 or rng.chance(0.35) { continue }
    wood.trees[plot] = if rng.chance(0.25) {
      Tree { species: :willow, height: if rng.chance(0.25) { rng.between(4, 8) } else { 15 } }
    } else {
      height = if rng.chance(0.2) { rng.between(28, 32) } else { rng.between(10, 14) }
      Tree {
        species: :spruce,
        height,
        den: if rng.chance(0.7) { Den { kind: :box } } else { none },
      }
    }
  }

  for den in Model(wood).fed {
    if rng.chance(if wood.trees[den].height >= 20 { 0.9 } else { 0.15 }) {
      wood.set_family(den, Family { number })
      number += 1
    }
  }

  wood
}

// A narrow strip with room for new boxes and hollows, and some trees that are too short for a box.
pub fn roomy_wood(edit rng: Rng) -> Wood {
  var wood = Wood {}, number = 0
  for plot in all_plots() {
    if plot.row > 1 or rng.chance(0.35) { continue }
    wood.trees[plot] = match rng.below(10) {
      0..=1 => Tree { species: :willow, height: rng.between(6, 15) }
      2..=3 => Tree { species: :aspen, height: rng.between(19, 24) }
      4..=7 => Tree { species: :spruce, height: rng.between(8, 14) }
      else => Tree { species: :spruce, height: rng.between(10, 32), den: Den { kind: :box } }
    }
  }

  for den in Model(wood).fed {
    if rng.chance(0.3) { continue }
    wood.set_family(den, Family { number })
    number += 1
  }

  wood
}

// An audit draws its wood and its moves from `seed`. The game gets the seed with its bits flipped,
// or its weather would repeat the very draws that made the wood.
pub fn game_in(wood: Wood, seed: u32) -> Game { Game.in_wood(wood, random.new(~seed)) }

// Picks this many trees, and marks those that have no family.
pub fn mark_at_random(edit game: Game, count: Size, edit rng: Rng) {
  for plot in rng.sample(game.wood.trees.keys(), count) {
    game.mark(plot) catch _ {}
  }
}

// A game partway through a year, with what the model needs to know of its past.
pub data Scene { game: Game, new_year: Wood, families_so_far: Size }

// Plays a few rough years, and leaves some trees felled and some marked. Most are in fragile woods.
pub fn scene(seed: u32) -> Scene {
  var rng = random.new(seed)
  is_real = seed % 16 == 0
  var game = if is_real { Game.new(seed) } else { game_in(fragile_wood(edit rng), seed) }
  var new_year = copy game.wood, families_so_far = game.wood.homes().size
  loop {
    mark_at_random(edit game, rng.between(0, 3), edit rng)
    if rng.chance(0.25) or game.year == 20 { return Scene { game, new_year, families_so_far } }
    game.fell_marked()
    if rng.chance(0.2) { continue }
    if is_real { Forester.careful.work(edit game) }
    families_so_far += game.end_year().news.count(item => item.event is :settled(_))
    new_year = game.wood
  }
}
