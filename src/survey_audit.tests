// Plays year after year, and checks each survey against the slow model. The cuts on the way are
// audited too.
import random
import ./cut_audit { audit_cut }
import ./ending { ending }
import ./family_news { Cause, News }
import ./foresters { Forester }
import ./game { Game }
import ./model { Model }
import ./model_year { Year, felled_plots }
import ./plot { Plot }
import ./random_games { fragile_wood, game_in }
import ./survey { Survey }
import ./tree { Family }
import ./wood { Wood }

// Returns all that the survey should say of strandings, for the family that began the year here.
fn expected_strandings(year: Year, den: Plot) -> List<(Plot, Text)> {
  family = year.start.homes[den]
  home = year.spring.home_of(family) else return [(den, "stranded for a second year, and STARVED.")]
  var said = List<(Plot, Text)>()
  if not year.windy.fed.has(den) {
    why = if year.calm.fed.has(den) {
      "by windfall"
    } else if year.start.fed.has(den) {
      "by cutting"
    } else {
      "since last year"
    }

    if home == den {
      return [(den, "STRANDED {why}, with no round trip to food.")]
    }

    said.push((den, "stranded {why}, but escaped to {home}."))
  }

  if not year.spring.has_mate(home) and year.blame_for_mate(family) is some(cause) {
    said.push((home, "STRANDED from all mates by {cause.name}"))
  }

  said
}

// Returns the report's lines, with the wrapping undone and single spaces between words.
fn entries_of(report: Str) -> List<Text> {
  report.replace("\n     ", " ").lines().map(line => line.words().list().join(" "))
}

// Returns all that the report says of one family. A kit named Pip 2 isn't Pip.
fn said_of(family: Family, report: Str) -> Text {
  entries_of(report)
    .filter_map(entry => try (try entry.cut(' ').1).strip_prefix("{family.name()} "))
    .filter(words => not words[0].is_digit())
    .join(" ")
}

// A family only goes in a way that the survey gives, and that the survey before warned of.
fn audit_losses(report: Str, last_report: Str, start: Model, now: Model) {
  for _, family in start.homes {
    said = said_of(family, report)
    expect (said.contains("STARVED") or said.contains("DIED OUT")) == (now.home_of(family) is none)
    if said.contains("STARVED") {
      expect said_of(family, last_report).contains("starve next year")
    }

    if said.contains("DIED OUT") {
      expect said_of(family, last_report).contains("DIE OUT next year")
    }
  }
}

// Checks each family's litter, or else how long it has left, and where each kit settles.
fn audit_breeding(report: Str, spring: Model, now: Model) {
  var mothers = List<Plot>(), taken = List<Plot>(), kits = 0
  for den in spring.oldest_first() {
    family = spring.homes[den]
    said = said_of(family, report)
    expect said.contains("a litter of") == spring.has_litter(den)
    barren_years = if spring.has_litter(den) {
      mothers.push(den)
      kits += [2, 3, 4].first_where(size => said.ends_with("a litter of {size}."))
        else panic("{said}")
      0
    } else if spring.fed.has(den) {
      family.barren_years + 1
    } else {
      Int(family.barren_years)
    }

    expect said.contains("DIE OUT next year") == (barren_years == 3)
    expect said.contains("DIED OUT") == (barren_years == 4)
    if barren_years < 4 {
      expect now.homes[den].barren_years == barren_years
      taken.push(den)
    }
  }

  for mother in mothers {
    den = spring.free_den(mother, taken) else continue
    expect said_of(now.homes[den], report)
      == "a new family, from {spring.homes[mother].name()}'s litter."
    taken.push(den)
  }

  expect now.homes.keys().sorted() == taken.sorted()
  expect report.contains("Wildlife: {mothers.size.with_noun("litter")}, {kits} kits.")
}

// Checks that the report has each stranding, with its family, den and cause, and has no others.
fn audit_strandings(report: Str, year: Year) {
  entries = entries_of(report)
  var count = 0
  for den, family in year.start.homes {
    for (place, words) in expected_strandings(year, den) {
      expect entries.any(entry => {
        entry.starts_with("{place} {family.name()} ") and entry.contains(words)
      })

      count += 1
    }
  }

  expect report.lower_ascii().count("stranded") == count
}

fn audit_year_end(edit game: Game, new_year: Wood, last_report: Str) -> Survey {
  worked = copy game.wood
  was_cut = not felled_plots(new_year, worked).is_empty()
  cash = game.cash()
  survey = game.end_year()
  report = survey.report()
  expect game.cash() == cash + survey.accounts.salvage - 700
  expect game.wood.trees.size == worked.trees.size - survey.blown_down.size

  year = Year(new_year, worked, survey.blown_down, survey.new_hollows)
  audit_strandings(report, year)
  expect was_cut or not report.contains("cutting")
  expect not survey.blown_down.is_empty() or not report.contains("by windfall")

  now = Model(game.wood)
  for den, family in now.homes {
    line = report.lines().first_where(text => text.starts_with("  {den} ")) else ""
    expect line.contains("STRANDED by") == not now.fed.has(den)
    if year.start.home_of(family) is not none { expect year.spring.home_of(family) == den }
  }

  for item in survey.news {
    if item.event == :litter {
      expect now.fed.has(item.den) and year.spring.has_mate(item.den)
    }

    if item.event is :no_litter(hardship, _) | :died_out(hardship) {
      expect (hardship is :no_mate(_)) == not year.spring.has_mate(item.den)
    }
  }

  audit_breeding(report, year.spring, now)
  audit_losses(report, last_report, year.start, now)
  survivors = family_numbers(game.wood)
  expect Set.of(survivors).size == survivors.size
  survey
}

fn family_numbers(wood: Wood) -> List<Int> {
  wood.trees.filter_map((_, tree) => Int((try tree.family()).number))
}

fn audit_game(seed: u32) -> List<News> {
  var game = Game.new(seed), rng = random.new(seed), last_report = "", all_news = List<News>()
  while ending(game) is none {
    new_year = copy game.wood
    if rng.chance(0.4) { audit_cut(edit game, new_year, 5, edit rng) }
    Forester.all[Int(seed) % Forester.all.size].work(edit game)
    survey = audit_year_end(edit game, new_year, last_report)
    last_report = survey.report()
    all_news.extend(survey.news)
  }

  // A kit never takes the name of a family that came before it, even one that has gone.
  numbers = family_numbers(Game.new(seed).wood)
    + all_news.filter(item => item.event is :settled(_)).map(item => Int(item.family.number))
  expect Set.of(numbers).size == numbers.size
  all_news
}

test "every warning and every survey agrees with the model" {
  set_time_limit(120s)
  news = List.filled_by(24, seed => audit_game(u32(seed))).flat_map(items => items)

  // The games have to be eventful enough for that to mean something.
  expect news.any(item => item.event is :stranded(:cutting, _))
  expect news.any(item => item.event is :stranded(:windfall, _))
  expect news.any(item => item.event is :escaped(_, _))
  expect news.any(item => item.event == :starved)
  expect news.any(item => item.event is :settled(_))
  expect news.any(item => item.event is :no_litter(:too_few_willows(_), _))
  expect news.any(item => item.event is :died_out(_))
  expect news.any(item => item.event is :no_litter(:no_mate(some(:cutting)), _))
  expect news.any(item => item.event is :no_litter(:no_mate(some(:windfall)), _))
}

// Plays five years, with no thought for money, and returns each year's news.
fn audit_fragile_wood(seed: u32) -> List<List<News>> {
  var rng = random.new(seed), years = List<List<News>>(), last_report = ""
  var game = game_in(fragile_wood(edit rng), seed)
  for _ in 0..5 {
    new_year = copy game.wood
    if rng.chance(0.6) { audit_cut(edit game, new_year, 3, edit rng) }
    survey = audit_year_end(edit game, new_year, last_report)
    last_report = survey.report()
    years.push(survey.news)
  }

  years
}

fn has_lonely_escape(news: [News], food: Cause?, mate: Cause?) -> Bool {
  news.any(move => {
    move.event is :escaped(cause, to)
      and cause == food
      and news.any(
        item => item.den == to and item.event is :no_litter(:no_mate(why), _) and why == mate
      )
  })
}

test "surveys agree with the model in woods where families often have to escape" {
  set_time_limit(120s)
  years = List.filled_by(1000, seed => audit_fragile_wood(u32(seed))).flat_map(items => items)

  // Whole games seldom have an escape that leaves a family alone, so these have to.
  expect years.any(news => has_lonely_escape(news, food: none, mate: none))
  for cause in Cause.all {
    expect years.any(news => has_lonely_escape(news, food: cause, mate: none))
    expect years.any(news => has_lonely_escape(news, food: cause, mate: cause))
  }
}

test "surveys agree with the model in any such wood" (seed: u32) { _ = audit_fragile_wood(seed) }
