import ./drawings { at, drawn_session, plots }
import ./family_news { Event }
import ./playing { play }
import ./tree { Family }

fn news(number: Size, den: Str, event: Event) -> News {
  News { family: Family { number }, den: at(den), event }
}

test "the survey shows the year's money, weather and families" {
  survey = Survey {
    year: 3,
    accounts: Accounts { opening_cash: 400, timber: 1500, salvage: 40, supplies: 110, living: 900 },
    weather: :gale,
    blown_down: plots("C4 H2"),
    dens_blown_down: plots("H2"),
    new_hollows: plots("M7"),
    news: [
      news(0, "B2", :stranded(:windfall, 2)),
      news(4, "B7", :stranded(:cutting, 1)),
      news(1, "E5", :escaped(:cutting, at("K1"))),
      news(1, "K1", :litter),
      news(2, "A9", :no_litter(:no_mate(:cutting), 1)),
      news(3, "K4", :no_litter(:too_few_willows(1), 2)),
      news(20, "N1", :settled(Family { number: 1 })),
    ],
    litter_sizes: Map.of_pairs([(at("K1"), 3)]),
    family_count: 6,
  }

  expect survey.report() == """
    === Survey of year 3 ===
    Income:   $1,500 from timber, $40 from windfall
    Costs:    $900 to live, $110 on seedlings and boxes
    Savings:  $930, from $400 a year ago
    Wood:     A year of gales. Blown down: C4 H2.
              The empty den at H2 fell with its tree.
              Woodpeckers have left a new hollow at M7.
    Wildlife: 1 litter, 3 kits. The wood now has 6 families.
      B2 Pip       STRANDED by windfall, with no round trip to food. They'll starve
                   next year without one, or a den with food to escape to.
      B7 Tuuli     STRANDED by cutting, with no round trip to food. They'll starve
                   next year without one, or a den with food to escape to. Even
                   with food, they'll DIE OUT next year without a litter.
      E5 Moss      stranded by cutting, but escaped to K1.
      K1 Moss      a litter of 3.
      A9 Juno      no litter: STRANDED from all mates by cutting. They'll DIE OUT
                   next year without one.
      K4 Fern      no litter: too few willows. They can wait 2 more years.
      N1 Pip 2     a new family, from Moss's litter.
    """
}

test "a year is quiet unless a tree blows down or a hollow is dug, whatever the weather" {
  quiet = Survey {
    year: 1,
    accounts: Accounts { opening_cash: 400 },
    weather: each(Weather.all),
    blown_down: [],
    dens_blown_down: [],
    new_hollows: [],
    news: [news(0, "B2", :starved)],
    litter_sizes: Map(),
    family_count: 0,
  }

  expect quiet.was_quiet()
  expect not Survey { ..quiet, blown_down: plots("C4") }.was_quiet()
  expect not Survey { ..quiet, new_hollows: plots("M7") }.was_quiet()
}

test "a family that's stranded in its last barren year is warned of dying out too" {
  var session = drawn_session("*10 ^30@ . . ^10 *10\n.\n.\n.\n^32 ^32 ^32 ^32 ^32 ^32")
  play(edit session, "mark a5 b5 c5 d5 e5 f5; cut; yes; next; next; next")

  play(edit session, "mark a1; cut; yes")
  warning = session.respond("next")
  expect warning.contains("B1 Pip       STRANDED by cutting")

  // A refuge saves it from starving, but it still has no mate.
  play(edit session, "box e1")
  expect session.respond("next").contains("E1 Pip       DIED OUT")
  expect warning.contains("DIE OUT")
}
