// Checks the outlook against the slow model, and against the years that really follow.
import ./ending { thriving_families }
import ./game { Game }
import ./model { Model }
import ./outlook { outlook }
import ./plot { Plot }
import ./random_games { Scene, scene }
import ./tree { Family }
import ./weather
import ./wood { Wood }

// The model's wood, as it goes through the years ahead.
type Future { start: Model, wood: Wood, families_so_far: Size, lines: Text = "" }

fn Future.say(edit self, den: Plot, family: Family, words: Str) {
  @lines.add("\n  {den} {family.name().pad_end(9)} {words}")
}

fn Future.escape(edit self, grown: Model, spring: Model) {
  for den in grown.oldest_first().filter(home => not grown.fed.has(home)) {
    family = grown.homes[den]
    @wood.set_family(den, none)
    if spring.home_of(family) is some(home) {
      @wood.set_family(home, family)
      @say(den, family, if home == den { "stranded" } else { "escapes to {home}" })
    } else {
      @say(den, family, "STARVES")
    }
  }
}

fn Future.breed(edit self, spring: Model) {
  for den in spring.oldest_first().filter(home => spring.fed.has(home)) {
    family = spring.homes[den]
    if spring.has_litter(den) {
      @wood.set_family(den, Family { number: family.number })
      continue
    }

    // Its elders have taken the willows in pairs, until there was no pair left.
    shortage = if spring.food(den).size % 2 == 1 { "1 willow short" } else { "2 willows short" }
    why = if spring.has_mate(den) { shortage } else { "no mate" }
    if family.barren_years == 3 {
      @wood.set_family(den, none)
      @say(den, family, "DIES OUT: {why}")
    } else {
      @wood.set_family(den, Family { ..family, barren_years: family.barren_years + 1 })
      @say(den, family, "no litter: {why}")
    }
  }
}

fn Future.settle(edit self, spring: Model, mothers: [Plot]) {
  for mother in mothers {
    den = spring.free_den(mother, taken: @wood.homes()) else continue
    kit = Family { number: @families_so_far }
    @families_so_far += 1
    @wood.set_family(den, kit)
    @say(den, kit, "a new family")
  }
}

// Returns the lines for the years ahead in this wood, and their totals.
fn expected_years(now: Scene, wood: Wood, count: Int) -> (Text, Text) {
  var future = Future { start: Model(now.new_year), wood, families_so_far: now.families_so_far }
  var text = "", litters = 0, thriving = 0
  for year in now.game.year..min(now.game.year + count, 21) {
    future.wood = weather.grown(future.wood)
    grown = Model(future.wood)
    spring = grown.after_escapes(future.start)
    mothers = spring.oldest_first().filter(den => spring.has_litter(den))
    future.escape(grown, spring)
    future.breed(spring)
    future.settle(spring, mothers)
    future.start = Model(future.wood)

    food = wood.trees.count((plot, _) => spring.homes.any((den, _) => spring.food(den).has(plot)))
    spare = (food - 2 * mothers.size).with_noun("spare willow")
    litters += mothers.size
    thriving =
      future.start.homes.count((den, _) => future.start.fed.has(den) and future.start.has_mate(den))
    text.add("\nYear {year}: {mothers.size.with_noun("litter")}, {spare}, {thriving} thriving.")
    text.add(replace(edit future.lines, ""))
    if future.start.homes.is_empty() { break }
  }

  (text, "{litters.with_noun("litter")}, {thriving} thriving.")
}

fn audit_outlook(seed: u32) -> Text {
  now = scene(seed)
  count = Int(seed) / 16 % 20 + 1
  (years, with_cut) = expected_years(now, now.game.wood.without(now.game.marked), count)
  (_, without_cut) = expected_years(now, now.game.wood, count)
  text = outlook(now.game, count)
  expect text
    == "Outlook, with no windfall or new hollows"
      + if now.game.marked.is_empty() {
        ":{years}"
      } else {
        ", and {now.game.marked.size.with_noun("marked tree")} felled:{years}"
          + "\nWith the cut: {with_cut}\nWithout the cut: {without_cut}"
      }

  text
}

test "every outlook agrees with the model" {
  set_time_limit(120s)
  outlooks = List.filled_by(640, seed => audit_outlook(u32(seed))).join("\n")

  // The years have to be eventful enough for that to mean something.
  for words in ["stranded", "escapes to", "STARVES", "a new family", "Pip 2", "Year 20"] {
    expect outlooks.contains(words)
  }

  for why in ["no mate", "1 willow short", "2 willows short"] {
    expect outlooks.contains("no litter: {why}") and outlooks.contains("DIES OUT: {why}")
  }
}

test "the outlook agrees with the model in any such wood" (seed: u32) { _ = audit_outlook(seed) }

// Returns how many years went as forecast before one that wasn't quiet.
fn years_as_forecast(take game: Game) -> Int {
  forecast = game.forecast_with_cut(20)
  game.fell_marked()
  for done, year in forecast.years {
    survey = game.end_year()
    if not survey.was_quiet() { return done }
    expect survey.year == year.number and survey.news == year.news
    expect game.wood == year.end.wood and thriving_families(game.wood) == year.thriving()
  }

  forecast.years.size
}

test "the years really go as forecast, until a tree blows down or a hollow is dug" {
  set_time_limit(120s)
  runs = List.filled_by(640, seed => years_as_forecast(scene(u32(seed)).game))
  expect runs.sum() > 500 and runs.any(years => years > 5)
}
