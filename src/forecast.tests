import ./drawings { at, drawn_game }

fn forecast_of(drawing: Str, count: YearCount) -> Forecast {
  drawn_game(drawing).prospect().forecast(count)
}

test "a willow that's still growing brings a litter in the year that it bears" {
  forecast = forecast_of("*10 *10 Y20@ *10 Y20@ *4", 4)
  expect forecast.years.map(year => (year.number, year.litters(), year.spare_willows()))
    == [(1, 1, 1), (2, 1, 1), (3, 2, 0), (4, 2, 0)]
  expect forecast.totals() == Totals { litters: 6, thriving: 2 }
}

test "spare willows are counted before a family dies out, and the forecast ends with the last one" {
  forecast = forecast_of("*10 Y20@ *10", 20)
  expect forecast.years.map(year => year.spare_willows()) == [2, 2, 2, 2]
  expect forecast.years[3].news[0].event is :died_out(_) and forecast.totals().thriving == 0
}

test "a kit's willows aren't spare until the year after it settles" {
  forecast = forecast_of("*10 *10 Y20@ . ^30@ . . ^10o *10", 2)
  expect forecast.years[0].end.wood.family_at(at("H1")) is not none
  expect forecast.years.map(year => year.spare_willows()) == [0, 1]
}

test "a forecast stops after year 20" {
  var prospect = drawn_game("*10 *10 Y20@ . Y20@ *10 *10").prospect()
  expect prospect.forecast(20).years.size == 20
  prospect.year = 19
  expect prospect.forecast(5).years.map(year => year.number) == [19, 20]
}

test "marked trees only count once they're felled, even earlier in the year" {
  var game = drawn_game("*10 Y20@")
  game.mark(at("A1"))
  expect game.prospect().quiet_year().news[0].event is :no_litter(_, _)
  expect game.forecast_with_cut(1).years[0].news[0].event is :stranded(:cutting, _)
  game.fell_marked()
  expect game.prospect().quiet_year().news[0].event is :stranded(:cutting, _)
}
