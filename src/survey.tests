import ./drawings { at, plots }
import ./tree { Family }

fn news(number: Size, den: Str, event: Event) -> News {
  News { family: Family { number }, den: at(den), event }
}

test "the survey shows the year's money, weather and families" {
  survey = Survey {
    year: 3,
    accounts: Accounts { opening_cash: 400, timber: 1500, salvage: 40, supplies: 110, living: 900 },
    weather: :gale,
    blown_down: plots("C4 H2"),
    dens_blown_down: plots("H2"),
    new_hollows: plots("M7"),
    news: [news(0, "B2", :stranded(:windfall)), news(1, "E5", :escaped(:cutting, at("K1")))],
  }

  expect survey.report() == """
    === Survey of year 3 ===
    Income:   $1,500 from timber, $40 from windfall
    Costs:    $900 to live, $110 on seedlings and boxes
    Savings:  $930, from $400 a year ago
    Wood:     A year of gales. Blown down: C4 H2.
              The empty den at H2 fell with its tree.
              Woodpeckers have left a new hollow at M7.
      B2 Pip: STRANDED by windfall, with no round trip to food. They'll starve next
              year without one, or a den with food to escape to.
      E5 Moss: stranded by cutting, but escaped to K1.
    """
}
