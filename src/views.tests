import random
import ./drawings { at, drawn, drawn_session }
import ./game { Game }
import ./plot { all_plots }
import ./tree { Species, Tree }

test "a look at a den's tree shows its glides, food and mates" {
  expect look(drawn("*12 Y24@ ~ ^15o"), at("B1"), 100) == """
    B1: aspen, 24 m, worth $276.
      windfall:    0% in a windy year
      glides to:   A1 D1
      glides from: A1
    Pip's hollow at B1
      food:  A1
      mates: none
    """
}

test "a look at a plot without a tree says what's there" {
  expect ["A1", "B1", "C1"].map(name => look(drawn("~"), at(name), 100))
    == ["A1 is the brook.", "B1 is bare ground on the bank.", "C1 is bare ground."]
}

test "the list of dens counts food and mates only with a way there and back" {
  var session = drawn_session("*10 Y20@ . ^30@ . . ^10o *10")
  expect session.respond("dens") == """
    Pip's hollow at B1
      food:  A1
      mates: D1
    Moss's hollow at D1
      food:  A1
      mates: B1
    the empty box at G1
      food:  H1
      mates: none
    """
}

test "the reach map tells a round trip from a one-way trip" {
  drawing = reach(drawn("^30 . . Y20 ^10 *12 . *12 . ^10\n. . .\n. . . *10"), at("D1"))
  expect drawing.lines()[1].starts_with("1  ^30<  .    .   Y20! ^10= *12=  .   *12   .   ^10 ")
  expect drawing.lines()[3].contains("*10>")
}

test "a route shows each way separately" {
  wood = drawn("^10 ^25 ~ *12")
  expect route(wood, at("A1"), at("D1"))
    == "There: A1 -10m-> B1 -20m-> D1\nBack:  no way from D1 to A1"
  expect route(wood, at("A1"), at("C1")) == "There's no tree at C1."
}

test "a look gives the risk from the coming wind, which finds the tree a year taller" {
  expect look(drawn("*14"), at("A1"), 100).contains(" 16% in a windy year")
  expect look(drawn("Y8"), at("A1"), 100).contains(" 2% in a windy year")
  expect look(drawn("^6"), at("A1"), 100).contains(" 0% in a windy year")

  // Its neighbours will have grown enough to shelter it.
  expect look(drawn("^8 ^20 ^8"), at("B1"), 100).contains(" 2% in a windy year")
}

// Every species at every height, scattered so that some trees are sheltered and some aren't.
fn mixed_wood(seed: u32) -> Wood {
  var wood = Wood {}, places = all_plots(), rng = random.new(seed)
  rng.shuffle(edit places)
  for species in Species.all {
    for height in 1..=species.full_height {
      wood.trees[places[wood.trees.size]] = Tree { species, height }
    }
  }

  wood
}

fn risk_shown(wood: Wood, plot: Plot) -> F64 {
  percent = look(wood, plot, 100).cut('%').0.words().last() else panic("a look has words")
  (percent.to_float() else panic("a look gives a risk")) / 100.0
}

test "each tree blows down as often as a look at it said that it would" {
  set_time_limit(120s)
  wood = mixed_wood(each(1, 2))
  var falls = Map<Plot, Int>(), windy_years = 0
  for seed in 0..3000 {
    var game = Game.in_wood(wood, random.new(u32(seed)))
    survey = game.end_year()
    windy_years += survey.weather.force  // A year of gales counts twice.
    for plot in survey.blown_down { falls.increment(plot) }
  }

  // This allows four standard deviations, which is nothing for a tree that's said to be safe.
  for plot, _ in wood.trees {
    expected = F64(windy_years) * risk_shown(wood, plot)
    expect (F64(falls.get(plot) else 0) - expected).abs() <= 4.0 * expected.sqrt()
  }
}
