// Checks the cut's question against the slow model, and against years that are ended with the cut
// and without it.
import random { Rng }
import ./cut_notice
import ./family_news { Event }
import ./game { Game }
import ./model { Model }
import ./plot { Plot }
import ./random_games { fragile_wood, game_in, mark_at_random, roomy_wood }
import ./weather
import ./wood { Wood }

// Marks a few trees at random and fells them, checking the question that comes between.
pub fn audit_cut(edit game: Game, new_year: Wood, max_trees: Size, edit rng: Rng) {
  mark_at_random(edit game, rng.between(1, max_trees), edit rng)
  _ = audit_felling(edit game, new_year)
}

// Fells the marked trees, and returns the question that came first.
fn audit_felling(edit game: Game, new_year: Wood) -> Text {
  question = cut_notice.question(game)
  standing = copy game.wood
  cash = game.cash()
  worth =
    game.marked.keys().sum(plot => Int(game.wood.trees[plot].height).pow(3) * game.market / 5000)
  game.fell_marked()

  expect question.contains(" pays ${worth.with_commas()}:") and game.cash() == cash + worth
  isolations = expected_isolations(standing, game.wood, Model(new_year))
  heading = if isolations.is_empty() {
    "No den would be isolated."
  } else {
    "WARNING: this would isolate {isolations.size.with_noun("den")}."
  }

  // The dens' lines follow their heading in order, and no other line speaks of those dens.
  lines = question.lines()
  top = lines.find(heading) else panic("{question} lacks {heading}")
  for i, (den, words) in isolations {
    expect lines[top + 1 + i].ends_with(" at {den}: {words}") and question.count(" at {den}:") == 1
  }

  expect lines[top + 1 + isolations.size] is "Some families would have less within reach."
    | "Cut? (yes/no)"
  question
}

// Returns each den that the question should name, and what it should say of it.
fn expected_isolations(standing: Wood, felled: Wood, start: Model) -> List<(Plot, Text)> {
  before = Model(standing)
  after = Model(felled)
  with_cut = Model(weather.grown(felled))
  without_cut = Model(weather.grown(standing))
  starving = with_cut.starving(start)
  starving_anyway = without_cut.starving(start)
  spring = with_cut.after_escapes(start)
  spared_spring = without_cut.after_escapes(start)
  standing.dens().filter_map(den => {
    if not felled.trees.has(den) { return (den, "felled with its tree") }
    var needs = List<Text>(), losses = List<Text>()
    if before.fed.has(den) and not after.fed.has(den) { needs.push("to food") }
    if before.has_mate(den) and not after.has_mate(den) { needs.push("to a mate") }
    if not needs.is_empty() { losses.push("no round trip {needs.join(" or ")}") }
    if starving.has(den) and not starving_anyway.has(den) { losses.push("would starve this year") }
    if before.homes.get(den) is some(family)
        and spring.dies_out(family)
        and not spared_spring.dies_out(family)
        and not starving_anyway.has(den) {
      losses.push("would die out this year")
    }

    goes_hungry = starving.has(den) or (spring.homes.has(den) and not spring.fed.has(den))
    if not before.fed.has(den)
        and goes_hungry
        and before.has_box_site(den, without_cut)
        and not after.has_box_site(den, with_cut)
        and not losses.has("would starve this year") {
      losses.push("could no longer escape to a new box")
    }

    if losses.is_empty() { none } else { (den, losses.join(", and ")) }
  })
}

// Ends the year, and returns the deaths by family number, if it was a quiet one.
fn deaths_in_quiet_year(take game: Game) -> Map<Size, Event>? {
  survey = game.end_year()
  if not survey.was_quiet() { return none }
  deaths = survey.news.filter(item => item.event is :starved | :died_out(_))
  Map.of(deaths, item => (item.family.number, item.event))
}

// Tries the cut of each tree, ending the year both with it and without it. Returns the questions.
fn audit_each_cut(game: Game, new_year: Wood) -> List<Text> {
  var questions = List<Text>()
  without_cut = deaths_in_quiet_year(game)
  for plot in game.wood.trees.keys() {
    var cut = copy game
    cut.mark(plot) catch _ { continue }
    question = audit_felling(edit cut, new_year)
    questions.push(question)

    deaths_anyway = without_cut else continue
    deaths = deaths_in_quiet_year(cut) else continue
    for den, tree in game.wood.trees {
      number = tree.family()?.number else continue
      line = question.lines().first_where(text => text.contains(" at {den}: ")) else ""
      expect line.ends_with("would starve this year")
        == (deaths.get(number) == :starved and deaths_anyway.get(number) != :starved)
      expect line.ends_with("would die out this year")
        == (deaths.get(number) is some(:died_out(_)) and not deaths_anyway.has(number))
    }
  }

  questions
}

// Strands some families, hangs a box, and then tries the cut of each tree. Returns the questions.
fn audit_cuts_after_stranding(seed: u32) -> List<Text> {
  var rng = random.new(seed), questions = List<Text>()
  var game = game_in(fragile_wood(edit rng), seed)
  for plot in game.wood.trees.keys() {
    if game.wood.trees[plot].bears_food() and rng.chance(0.6) { game.mark(plot) }
  }

  game.fell_marked()
  if not game.end_year().news.any(item => item.event is :stranded(_, _)) { return [] }
  new_year = copy game.wood
  for plot in rng.sample(game.wood.trees.keys(), 4) {
    game.hang_box(plot) catch _ {}
  }

  audit_each_cut(game, new_year)
}

test "after a stranding, the question names just the families that a cut starves or makes die out" {
  set_time_limit(120s)
  questions =
    List.filled_by(2000, seed => audit_cuts_after_stranding(u32(seed))).flat_map(items => items)

  // The cuts have to be harmful enough for that to mean something.
  expect questions.any(text => text.contains(": would starve this year"))
  expect questions.any(text => text.contains(", and would starve this year"))
  expect questions.any(text => text.count("would starve") > 1)
}

test "the question warns of just the deaths that a cut brings in any such wood" (seed: u32) {
  _ = audit_cuts_after_stranding(seed)
}

// Plays five rough years, and tries the cut of each tree in each of them. Returns the questions.
fn audit_cuts_in_rough_years(seed: u32) -> List<Text> {
  var rng = random.new(seed), questions = List<Text>()
  var game = game_in(roomy_wood(edit rng), seed)
  for _ in 0..5 {
    new_year = copy game.wood
    if rng.chance(0.6) { audit_cut(edit game, new_year, 3, edit rng) }
    questions.append(audit_each_cut(game, new_year))
    if game.end_year().family_count == 0 { break }
  }

  questions
}

test "the question agrees with the model for every tree, year after year" {
  set_time_limit(120s)
  questions =
    List.filled_by(500, seed => audit_cuts_in_rough_years(u32(seed))).flat_map(items => items)

  // The cuts have to be harmful enough for that to mean something.
  for words in ["could no longer escape", "would die out"] {
    expect questions.any(text => text.contains(": {words}"))
    expect questions.any(text => text.contains(", and {words}"))
    expect questions.any(text => text.count(words) > 1)
  }
}

test "the question agrees with the model in any such years" (seed: u32) {
  _ = audit_cuts_in_rough_years(seed)
}
