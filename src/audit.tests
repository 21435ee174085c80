// Plays whole games, and checks what the player is told against a slow model of the spec's rules.
import random { Rng }
import ./cut_notice
import ./ending { ending }
import ./families { Cause, News }
import ./foresters { Forester }
import ./game { Game }
import ./plot { Plot, all_plots }
import ./survey { Survey }
import ./weather
import ./wood { Wood }

// The model calls none of the game's code for distances, glides or routes.
type Model { fed: Set<Plot> = Set(), mated: Set<Plot> = Set() }

fn model_of(wood: Wood) -> Model {
  plots = wood.trees.keys()
  trees = wood.trees.values()
  var reaches =
    List.filled_by(plots.size, i => plots.map(to => metres(plots[i], to) <= F64(trees[i].height)))
  for via in 0..plots.size {
    for from in 0..plots.size {
      if not reaches[from][via] { continue }
      for to in 0..plots.size {
        if reaches[via][to] { reaches[from][to] = true }
      }
    }
  }

  var model = Model {}
  for home, plot in plots {
    for goal, tree in trees {
      if not (reaches[home][goal] and reaches[goal][home]) { continue }
      if tree.species == :willow and tree.height >= 10 { model.fed.add(plot) }
      if goal != home and tree.den is some(den) and den.family is not none { model.mated.add(plot) }
    }
  }

  model
}

fn metres(a: Plot, b: Plot) -> F64 {
  10.0 * (F64(a.column - b.column).powi(2) + F64(a.row - b.row).powi(2)).sqrt()
}

// Marks a few trees at random and fells them, checking the question that comes between.
fn audit_cut(edit game: Game, edit rng: Rng) {
  for plot in rng.sample(game.wood.trees.keys(), rng.between(1, 5)) {
    game.mark(plot) catch _ {}
  }

  question = cut_notice.question(game)
  dens = game.wood.dens()
  before = model_of(game.wood)
  cash = game.cash()
  game.fell_marked()
  after = model_of(game.wood)

  expect question.contains(" pays ${(game.cash() - cash).with_commas()}:")
  for den in dens {
    is_isolated = not game.wood.trees.has(den)
      or (before.fed.has(den) and not after.fed.has(den))
      or (before.mated.has(den) and not after.mated.has(den))
    is_named = question.contains("at {den}: no round trip") or question.contains("at {den}: felled")
    expect is_named == is_isolated
  }
}

fn audit_year_end(edit game: Game, warned: Set<Int>, was_cut: Bool) -> Survey {
  var without_wind = copy game.wood
  weather.grow(edit without_wind)
  cash = game.cash()
  survey = game.end_year()
  report = survey.report()
  expect game.cash() == cash + survey.accounts.salvage - 700
  expect game.wood.trees.size == without_wind.trees.size - survey.blown_down.size

  now = model_of(game.wood)
  calm = model_of(without_wind)
  for den in game.wood.homes() {
    cause: Cause = if calm.fed.has(den) { :windfall } else { :cutting }
    line = report.lines().first_where(text => text.starts_with("  {den} ")) else ""
    expect line.contains("STRANDED by {cause.name}") == not now.fed.has(den)
    if not now.fed.has(den) and cause == :cutting { expect was_cut }
  }

  for item in survey.news {
    if item.event is :litter(_) { expect now.fed.has(item.den) }
    if item.event is :no_litter(:no_mate(some(:cutting)), _) {
      expect was_cut and not calm.mated.has(item.den)
    }

    if item.event is :no_litter(:no_mate(some(:windfall)), _) { expect calm.mated.has(item.den) }
  }

  survivors = family_numbers(game.wood)
  expect Set.of(survivors).size == survivors.size
  expect family_numbers(without_wind).all(number => survivors.has(number) or warned.has(number))
  survey
}

fn family_numbers(wood: Wood) -> List<Int> {
  wood.trees.filter_map((_, tree) => Int((try tree.family()).number))
}

fn is_warning(item: News) -> Bool { item.event is :stranded(_) | :no_litter(_, 1) }

fn audit_game(seed: u32) -> List<News> {
  var game = Game.new(seed), rng = random.new(seed), warned = Set<Int>(), all_news = List<News>()
  while ending(game) is none {
    standing = game.wood.trees.keys()
    if rng.chance(0.4) { audit_cut(edit game, edit rng) }
    Forester.all[Int(seed) % Forester.all.size].work(edit game)
    was_cut =
      standing.any(plot => not game.wood.trees.has(plot) or game.wood.trees[plot].height == 2)
    survey = audit_year_end(edit game, warned, was_cut)
    warned = Set.of(survey.news.filter(is_warning).map(item => Int(item.family.number)))
    all_news.extend(survey.news)
  }

  all_news
}

test "every warning and every survey agrees with the model" {
  set_time_limit(120s)
  news = List.filled_by(24, seed => audit_game(u32(seed))).flat_map(items => items)

  // The games have to be eventful enough for that to mean something.
  expect news.any(item => item.event == :stranded(:cutting))
  expect news.any(item => item.event == :stranded(:windfall))
  expect news.any(item => item.event is :escaped(_, _))
  expect news.any(item => item.event == :starved)
  expect news.any(item => item.event is :died_out(_))
  expect news.any(item => item.event is :no_litter(:no_mate(some(:cutting)), _))
  expect news.any(item => item.event is :no_litter(:no_mate(some(:windfall)), _))
}
