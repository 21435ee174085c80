// Plays whole games, and checks what the player is told against a slow model of the spec's rules.
import random { Rng }
import ./cut_notice
import ./ending { ending }
import ./family_news { Cause, Event, News }
import ./foresters { Forester }
import ./game { Game }
import ./model { Model }
import ./plot { Plot }
import ./random_games { fragile_wood, game_in, mark_at_random, roomy_wood }
import ./survey { Survey }
import ./tree { Family }
import ./weather
import ./wood { Wood }

// Marks a few trees at random and fells them, checking the question that comes between.
fn audit_cut(edit game: Game, new_year: Wood, max_trees: Size, edit rng: Rng) {
  mark_at_random(edit game, rng.between(1, max_trees), edit rng)
  _ = audit_felling(edit game, new_year)
}

// Fells the marked trees, and returns the question that came first.
fn audit_felling(edit game: Game, new_year: Wood) -> Text {
  question = cut_notice.question(game)
  standing = copy game.wood
  cash = game.cash()
  worth =
    game.marked.keys().sum(plot => Int(game.wood.trees[plot].height).pow(3) * game.market / 5000)
  game.fell_marked()

  expect question.contains(" pays ${worth.with_commas()}:") and game.cash() == cash + worth
  warnings = expected_warnings(standing, game.wood, Model(new_year))
  heading = if warnings.is_empty() {
    "No den would be isolated."
  } else {
    "WARNING: this would isolate {warnings.size.with_noun("den")}."
  }

  // The warnings follow their heading in order, and no other line speaks of those dens.
  lines = question.lines()
  top = lines.find(heading) else panic("{question} lacks {heading}")
  for i, (den, loss) in warnings {
    expect lines[top + 1 + i].ends_with(" at {den}: {loss}") and question.count(" at {den}:") == 1
  }

  expect lines[top + 1 + warnings.size] is "Some families would have less within reach."
    | "Cut? (yes/no)"
  question
}

// Returns each den that the question should name, and what it should say of it.
fn expected_warnings(standing: Wood, felled: Wood, start: Model) -> List<(Plot, Text)> {
  before = Model(standing)
  after = Model(felled)
  with_cut = Model(weather.grown(felled))
  without_cut = Model(weather.grown(standing))
  starving = with_cut.starving(start)
  starving_anyway = without_cut.starving(start)
  spring = with_cut.after_escapes(start)
  spared_spring = without_cut.after_escapes(start)
  standing.dens().filter_map(den => {
    if not felled.trees.has(den) { return (den, "felled with its tree") }
    var needs = List<Text>(), losses = List<Text>()
    if before.fed.has(den) and not after.fed.has(den) { needs.push("to food") }
    if before.has_mate(den) and not after.has_mate(den) { needs.push("to a mate") }
    if not needs.is_empty() { losses.push("no round trip {needs.join(" or ")}") }
    if starving.has(den) and not starving_anyway.has(den) { losses.push("would starve this year") }
    if before.homes.get(den) is some(family)
        and spring.dies_out(family)
        and not spared_spring.dies_out(family)
        and not starving_anyway.has(den) {
      losses.push("would die out this year")
    }

    goes_hungry = starving.has(den) or (spring.homes.has(den) and not spring.fed.has(den))
    if not before.fed.has(den)
        and goes_hungry
        and before.has_box_site(den, without_cut)
        and not after.has_box_site(den, with_cut)
        and not losses.has("would starve this year") {
      losses.push("could no longer escape to a new box")
    }

    if losses.is_empty() { none } else { (den, losses.join(", and ")) }
  })
}

// The model's account of a year. The calm woods are as they'd be if no tree had blown down, the
// uncut one as if none had been felled either, and spring comes after the escapes.
pub type Year {
  start: Model,
  calm: Model,
  windy: Model,
  uncut_spring: Model,
  calm_spring: Model,
  spring: Model,
}

// `worked` is the wood as the player left it.
pub fn Year.new(new_year: Wood, worked: Wood, blown_down: [Plot], new_hollows: [Plot]) -> Year {
  var restored = copy worked
  for plot in felled_plots(new_year, worked) { restored.trees[plot] = new_year.trees[plot] }
  var blown = copy worked
  blown.trees.retain((plot, _) => not blown_down.has(plot))

  start = Model(new_year)
  uncut = Model.with_hollows(weather.grown(restored), new_hollows)
  calm = Model.with_hollows(weather.grown(worked), new_hollows)
  windy = Model.with_hollows(weather.grown(blown), new_hollows)
  Year {
    uncut_spring: uncut.after_escapes(start),
    calm_spring: calm.after_escapes(start),
    spring: windy.after_escapes(start),
    start,
    calm,
    windy,
  }
}

fn felled_plots(new_year: Wood, worked: Wood) -> List<Plot> {
  new_year.trees.filter((plot, tree) => worked.trees.get(plot)?.height != tree.height).keys()
}

pub fn Year.blame_for_mate(self, family: Family) -> Cause? {
  for (cause, spring) in [(Cause.windfall, @calm_spring), (Cause.cutting, @uncut_spring)] {
    if spring.home_of(family) is some(home) and spring.has_mate(home) { return cause }
  }

  none
}

// Returns all that the survey should say of strandings, for the family that began the year here.
fn Year.strandings(self, den: Plot) -> List<(Plot, Text)> {
  family = @start.homes[den]
  home = @spring.home_of(family) else return [(den, "stranded for a second year, and STARVED.")]
  var said = List<(Plot, Text)>()
  if not @windy.fed.has(den) {
    why = if @calm.fed.has(den) {
      "by windfall"
    } else if @start.fed.has(den) {
      "by cutting"
    } else {
      "since last year"
    }

    if home == den {
      return [(den, "STRANDED {why}, with no round trip to food.")]
    }

    said.push((den, "stranded {why}, but escaped to {home}."))
  }

  if not @spring.has_mate(home) and @blame_for_mate(family) is some(cause) {
    said.push((home, "STRANDED from all mates by {cause.name}"))
  }

  said
}

// Returns the report's lines, with the wrapping undone and single spaces between words.
fn entries_of(report: Str) -> List<Text> {
  report.replace("\n     ", " ").lines().map(line => line.words().list().join(" "))
}

// Returns all that the report says of one family. A kit named Pip 2 isn't Pip.
fn said_of(family: Family, report: Str) -> Text {
  entries_of(report)
    .filter_map(entry => try (try entry.cut(' ').1).strip_prefix("{family.name()} "))
    .filter(words => not words[0].is_digit())
    .join(" ")
}

// A family only goes in a way that the survey gives, and that the survey before warned of.
fn audit_losses(report: Str, last_report: Str, start: Model, now: Model) {
  for _, family in start.homes {
    said = said_of(family, report)
    expect (said.contains("STARVED") or said.contains("DIED OUT")) == (now.home_of(family) is none)
    if said.contains("STARVED") {
      expect said_of(family, last_report).contains("starve next year")
    }

    if said.contains("DIED OUT") {
      expect said_of(family, last_report).contains("DIE OUT next year")
    }
  }
}

// Checks each family's litter, or else how long it has left, and where each kit settles.
fn audit_breeding(report: Str, spring: Model, now: Model) {
  var mothers = List<Plot>(), taken = List<Plot>(), kits = 0
  for den in spring.oldest_first() {
    family = spring.homes[den]
    said = said_of(family, report)
    expect said.contains("a litter of") == spring.has_litter(den)
    barren_years = if spring.has_litter(den) {
      mothers.push(den)
      kits += [2, 3, 4].first_where(size => said.ends_with("a litter of {size}."))
        else panic("{said}")
      0
    } else if spring.fed.has(den) {
      family.barren_years + 1
    } else {
      Int(family.barren_years)
    }

    expect said.contains("DIE OUT next year") == (barren_years == 3)
    expect said.contains("DIED OUT") == (barren_years == 4)
    if barren_years < 4 {
      expect now.homes[den].barren_years == barren_years
      taken.push(den)
    }
  }

  for mother in mothers {
    den = spring.free_den(mother, taken) else continue
    expect said_of(now.homes[den], report)
      == "a new family, from {spring.homes[mother].name()}'s litter."
    taken.push(den)
  }

  expect now.homes.keys().sorted() == taken.sorted()
  expect report.contains("Wildlife: {mothers.size.with_noun("litter")}, {kits} kits.")
}

// Checks that the report has each stranding, with its family, den and cause, and has no others.
fn audit_strandings(report: Str, year: Year) {
  entries = entries_of(report)
  var count = 0
  for den, family in year.start.homes {
    for (place, words) in year.strandings(den) {
      expect entries.any(entry => {
        entry.starts_with("{place} {family.name()} ") and entry.contains(words)
      })

      count += 1
    }
  }

  expect report.lower_ascii().count("stranded") == count
}

fn audit_year_end(edit game: Game, new_year: Wood, last_report: Str) -> Survey {
  worked = copy game.wood
  was_cut = not felled_plots(new_year, worked).is_empty()
  cash = game.cash()
  survey = game.end_year()
  report = survey.report()
  expect game.cash() == cash + survey.accounts.salvage - 700
  expect game.wood.trees.size == worked.trees.size - survey.blown_down.size

  year = Year(new_year, worked, survey.blown_down, survey.new_hollows)
  audit_strandings(report, year)
  expect was_cut or not report.contains("cutting")
  expect not survey.blown_down.is_empty() or not report.contains("by windfall")

  now = Model(game.wood)
  for den, family in now.homes {
    line = report.lines().first_where(text => text.starts_with("  {den} ")) else ""
    expect line.contains("STRANDED by") == not now.fed.has(den)
    if year.start.home_of(family) is not none { expect year.spring.home_of(family) == den }
  }

  for item in survey.news {
    if item.event == :litter {
      expect now.fed.has(item.den) and year.spring.has_mate(item.den)
    }

    if item.event is :no_litter(hardship, _) | :died_out(hardship) {
      expect (hardship is :no_mate(_)) == not year.spring.has_mate(item.den)
    }
  }

  audit_breeding(report, year.spring, now)
  audit_losses(report, last_report, year.start, now)
  survivors = family_numbers(game.wood)
  expect Set.of(survivors).size == survivors.size
  survey
}

fn family_numbers(wood: Wood) -> List<Int> {
  wood.trees.filter_map((_, tree) => Int((try tree.family()).number))
}

fn audit_game(seed: u32) -> List<News> {
  var game = Game.new(seed), rng = random.new(seed), last_report = "", all_news = List<News>()
  while ending(game) is none {
    new_year = copy game.wood
    if rng.chance(0.4) { audit_cut(edit game, new_year, 5, edit rng) }
    Forester.all[Int(seed) % Forester.all.size].work(edit game)
    survey = audit_year_end(edit game, new_year, last_report)
    last_report = survey.report()
    all_news.extend(survey.news)
  }

  // A kit never takes the name of a family that came before it, even one that has gone.
  numbers = family_numbers(Game.new(seed).wood)
    + all_news.filter(item => item.event is :settled(_)).map(item => Int(item.family.number))
  expect Set.of(numbers).size == numbers.size
  all_news
}

test "every warning and every survey agrees with the model" {
  set_time_limit(120s)
  news = List.filled_by(24, seed => audit_game(u32(seed))).flat_map(items => items)

  // The games have to be eventful enough for that to mean something.
  expect news.any(item => item.event is :stranded(:cutting, _))
  expect news.any(item => item.event is :stranded(:windfall, _))
  expect news.any(item => item.event is :escaped(_, _))
  expect news.any(item => item.event == :starved)
  expect news.any(item => item.event is :settled(_))
  expect news.any(item => item.event is :no_litter(:too_few_willows(_), _))
  expect news.any(item => item.event is :died_out(_))
  expect news.any(item => item.event is :no_litter(:no_mate(some(:cutting)), _))
  expect news.any(item => item.event is :no_litter(:no_mate(some(:windfall)), _))
}

// Plays five years, with no thought for money, and returns each year's news.
fn audit_fragile_wood(seed: u32) -> List<List<News>> {
  var rng = random.new(seed), years = List<List<News>>(), last_report = ""
  var game = game_in(fragile_wood(edit rng), seed)
  for _ in 0..5 {
    new_year = copy game.wood
    if rng.chance(0.6) { audit_cut(edit game, new_year, 3, edit rng) }
    survey = audit_year_end(edit game, new_year, last_report)
    last_report = survey.report()
    years.push(survey.news)
  }

  years
}

fn has_lonely_escape(news: [News], food: Cause?, mate: Cause?) -> Bool {
  news.any(move => {
    move.event is :escaped(cause, to)
      and cause == food
      and news.any(
        item => item.den == to and item.event is :no_litter(:no_mate(why), _) and why == mate
      )
  })
}

test "surveys agree with the model in woods where families often have to escape" {
  set_time_limit(120s)
  years = List.filled_by(1000, seed => audit_fragile_wood(u32(seed))).flat_map(items => items)

  // Whole games seldom have an escape that leaves a family alone, so these have to.
  expect years.any(news => has_lonely_escape(news, food: none, mate: none))
  for cause in Cause.all {
    expect years.any(news => has_lonely_escape(news, food: cause, mate: none))
    expect years.any(news => has_lonely_escape(news, food: cause, mate: cause))
  }
}

test "surveys agree with the model in any such wood" (seed: u32) { _ = audit_fragile_wood(seed) }

// Ends the year, and returns the deaths by family number, unless wind or woodpeckers had a say.
fn deaths_in_quiet_year(take game: Game) -> Map<Size, Event>? {
  survey = game.end_year()
  if not survey.blown_down.is_empty() or not survey.new_hollows.is_empty() { return none }
  deaths = survey.news.filter(item => item.event is :starved | :died_out(_))
  Map.of(deaths, item => (item.family.number, item.event))
}

// Tries the cut of each tree, ending the year both with it and without it. Returns the questions.
fn audit_each_cut(game: Game, new_year: Wood) -> List<Text> {
  var questions = List<Text>()
  without_cut = deaths_in_quiet_year(game)
  for plot in game.wood.trees.keys() {
    var cut = copy game
    cut.mark(plot) catch _ { continue }
    question = audit_felling(edit cut, new_year)
    questions.push(question)

    deaths_anyway = without_cut else continue
    deaths = deaths_in_quiet_year(cut) else continue
    for den, tree in game.wood.trees {
      number = tree.family()?.number else continue
      line = question.lines().first_where(text => text.contains(" at {den}: ")) else ""
      expect line.ends_with("would starve this year")
        == (deaths.get(number) == :starved and deaths_anyway.get(number) != :starved)
      expect line.ends_with("would die out this year")
        == (deaths.get(number) is some(:died_out(_)) and not deaths_anyway.has(number))
    }
  }

  questions
}

// Strands some families, hangs a box, and then tries the cut of each tree. Returns the questions.
fn audit_cuts_after_stranding(seed: u32) -> List<Text> {
  var rng = random.new(seed), questions = List<Text>()
  var game = game_in(fragile_wood(edit rng), seed)
  for plot in game.wood.trees.keys() {
    if game.wood.trees[plot].bears_food() and rng.chance(0.6) { game.mark(plot) }
  }

  game.fell_marked()
  if not game.end_year().news.any(item => item.event is :stranded(_, _)) { return [] }
  new_year = copy game.wood
  for plot in rng.sample(game.wood.trees.keys(), 4) {
    game.hang_box(plot) catch _ {}
  }

  audit_each_cut(game, new_year)
}

test "the question names just the families that really starve of the cut" {
  set_time_limit(120s)
  questions =
    List.filled_by(2000, seed => audit_cuts_after_stranding(u32(seed))).flat_map(items => items)

  // The cuts have to be harmful enough for that to mean something.
  expect questions.any(text => text.contains(": would starve this year"))
  expect questions.any(text => text.contains(", and would starve this year"))
  expect questions.any(text => text.count("would starve") > 1)
}

test "the question names just those families in any such wood" (seed: u32) {
  _ = audit_cuts_after_stranding(seed)
}

// Plays five rough years, and tries the cut of each tree in each of them. Returns the questions.
fn audit_cuts_in_rough_years(seed: u32) -> List<Text> {
  var rng = random.new(seed), questions = List<Text>()
  var game = game_in(roomy_wood(edit rng), seed)
  for _ in 0..5 {
    new_year = copy game.wood
    if rng.chance(0.6) { audit_cut(edit game, new_year, 3, edit rng) }
    questions.append(audit_each_cut(game, new_year))
    if game.end_year().family_count == 0 { break }
  }

  questions
}

test "the question agrees with the model for every tree, year after year" {
  set_time_limit(120s)
  questions =
    List.filled_by(500, seed => audit_cuts_in_rough_years(u32(seed))).flat_map(items => items)

  // The cuts have to be harmful enough for that to mean something.
  for words in ["could no longer escape", "would die out"] {
    expect questions.any(text => text.contains(": {words}"))
    expect questions.any(text => text.contains(", and {words}"))
    expect questions.any(text => text.count(words) > 1)
  }
}

test "the question agrees with the model in any such years" (seed: u32) {
  _ = audit_cuts_in_rough_years(seed)
}
