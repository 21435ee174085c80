// The state of a game, and what the player can do to it.
import random { Rng }
import ./cutting { Market, price }
import ./landscape
import ./plot { Plot }
import ./wood { Wood }

const starting_cash = 400

pub type Game {
  pub readonly wood: Wood,
  pub readonly marked: Set<Plot> = Set(),
  pub readonly cash: Int = starting_cash,
  pub readonly market: Market = 100,
  rng: Rng,
}
  // No family's tree is ever marked for felling.
  claim every plot in @marked { @wood.trees.has(plot) and @wood.family_at(plot) is none }

pub table Refusal | reason: Str {
  no_tree         | "there's no tree there"
  protected       | "a family lives in that tree, and the law protects it"
  not_marked      | "it isn't marked"
}

pub fn Game.new(seed: u32) -> Game {
  var rng = random.new(seed)
  wood = landscape.generate(edit rng)
  Game.in_wood(wood, rng)
}

pub fn Game.in_wood(take wood: Wood, take rng: Rng) -> Game { Game { wood, rng } }

pub fn Game.mark(edit self, plot: Plot) {
  claim succeeds == (@wood.trees.has(plot) and @wood.family_at(plot) is none)
  claim if succeeds { @marked.has(plot) } else { identical(self, old self) }

  if not @wood.trees.has(plot) { fail Refusal.no_tree }
  if @wood.family_at(plot) is not none { fail Refusal.protected }
  @marked.add(plot)
}

pub fn Game.unmark(edit self, plot: Plot) {
  if not @marked.swap_remove(plot) { fail Refusal.not_marked }
}

pub fn Game.unmark_all(edit self) { @marked.clear() }

// Returns what the mill would pay for the marked trees.
pub fn Game.quote(self) -> Int {
  @marked.keys().sum(plot => price(@wood.trees[plot].height, @market))
}

pub fn Game.fell_marked(edit self) {
  claim @cash == old @cash + (old self).quote()
  claim identical(@wood, (old @wood).without(old @marked))
  claim every plot: Plot { @wood.family_at(plot) == (old @wood).family_at(plot) }

  @cash += @quote()
  @wood = @wood.without(@marked)
  @marked.clear()
}
