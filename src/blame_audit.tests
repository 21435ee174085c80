// Checks the blame for a missing mate against the slow model, and against the same year played
// without the cut.
import random { Rng }
import ./blame { History }
import ./breeding { breed }
import ./escapes { seek_food }
import ./family_news { Cause }
import ./game { Game }
import ./model { Model }
import ./model_year { Year }
import ./plot { Plot }
import ./random_games { game_in, mark_at_random, roomy_wood }
import ./tree { Den, Tree }
import ./weather
import ./wood { Wood }

// A tree can get a box and then be felled, and a felled den can make room for a box.
fn worked_at_random(take wood: Wood, edit rng: Rng) -> Wood {
  for _ in 0..rng.below(12) {
    plot = rng.choice(wood.trees.keys()) else break
    if wood.family_at(plot) is not none { continue }
    match rng.below(4) {
      0 => _ = wood.trees.swap_remove(plot)
      1 => wood.trees[plot] = Tree { species: :spruce, height: 2 }
      else => if wood.trees[plot].can_hold_box() and wood.den_near(plot) is none {
        wood.trees[plot].den = Den { kind: :box }
      }
    }
  }

  wood
}

fn dig_many_hollows(edit wood: Wood, edit rng: Rng) -> List<Plot> {
  List.filled_by(30, _ => weather.dig_hollows(edit wood, edit rng)).flat_map(plots => plots)
}

// Returns a game at the start of its second year. The cut in its first may have stranded families.
fn game_after_one_cut(seed: u32, edit rng: Rng) -> Game {
  var game = game_in(roomy_wood(edit rng), seed)
  mark_at_random(edit game, rng.below(3), edit rng)
  game.fell_marked()
  _ = game.end_year()
  game
}

// Draws a year with far more felling, replanting, boxes, windfall and new hollows than a game would
// bring together. Returns what was blamed for each missing mate.
fn audit_blame(seed: u32) -> List<Cause?> {
  var rng = random.new(seed)
  game = game_after_one_cut(seed, edit rng)
  worked = worked_at_random(game.wood, edit rng)
  before_wind = weather.grown(worked)
  blown_down =
    worked.trees.keys().filter(plot => worked.family_at(plot) is none and rng.chance(0.15))
  var wood = before_wind.without(Set.of(blown_down))
  year = Year(game.wood, worked, blown_down, dig_many_hollows(edit wood, edit rng))

  history = History { before_cutting: game.wood, before_wind, after_wind: wood }
  _ = seek_food(edit wood, history)
  var causes = List<Cause?>()
  for item in breed(edit wood, history) {
    :no_litter(:no_mate(cause), _) = item.event else continue
    expect cause == year.blame_for_mate(item.family)
    causes.push(cause)
  }

  causes
}

test "the blame for a missing mate agrees with the model in eventful years" {
  set_time_limit(120s)
  causes = List.filled_by(24_000, seed => audit_blame(u32(seed))).flat_map(items => items)

  // The years have to be varied enough for that to mean something.
  expect causes.count(blamed => blamed is none) >= 500
  for cause in Cause.all { expect causes.count(blamed => blamed == cause) >= 500 }
}

test "the blame agrees with the model in any such year" (seed: u32) { _ = audit_blame(seed) }

// Plays a quiet year with each tree felled, and with none. Returns how often cutting was blamed.
fn audit_blame_for_each_cut(seed: u32) -> Int {
  var rng = random.new(seed), blamed = 0
  game = game_after_one_cut(seed, edit rng)
  spared = Model(game.prospect().quiet_year().spring)
  for plot in game.wood.trees.keys() {
    var cut = copy game
    cut.mark(plot) catch _ { continue }
    for item in cut.prospect_with_cut().quiet_year().news {
      :no_litter(:no_mate(cause), _) = item.event else continue
      if spared.home_of(item.family) is some(home) and spared.has_mate(home) {
        expect cause == :cutting
        blamed += 1
      } else {
        expect cause is none
      }
    }
  }

  blamed
}

test "in a quiet year, a cut is blamed just when sparing its tree brings a mate" {
  set_time_limit(120s)
  expect List.filled_by(2000, seed => audit_blame_for_each_cut(u32(seed))).sum() >= 100
}
