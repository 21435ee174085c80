import random
import ./drawings { at, drawn, drawn_session }
import ./game { Game }
import ./playing { play }
import ./plot { all_plots }
import ./session { Session }
import ./tree { Species, Tree }

test "a look at a den's tree shows its glides, food and mates" {
  expect look(drawn("*12 Y24@ ~ ^15o"), at("B1"), 100) == """
    B1: aspen, 24 m, worth $276.
      windfall:    0% in a windy year
      glides to:   A1 D1
      glides from: A1
    Pip's hollow at B1
      food:  A1
      mates: none
    """
}

test "a look at a plot without a tree says what's there" {
  expect ["A1", "B1", "C1"].map(name => look(drawn("~"), at(name), 100))
    == ["A1 is the brook.", "B1 is bare ground on the bank.", "C1 is bare ground."]
}

test "the list of dens counts food and mates only with a way there and back" {
  var session = drawn_session("*10 Y20@ . ^30@ . . ^10o *10")
  expect session.respond("dens") == """
    Pip's hollow at B1
      food:  A1
      mates: D1
    Moss's hollow at D1
      food:  A1
      mates: B1
    the empty box at G1
      food:  H1
      mates: none
    """
}

test "the reach map tells a round trip from a one-way trip" {
  drawing = reach(drawn("^30 . . Y20 ^10 *12 . *12 . ^10\n. . .\n. . . *10"), at("D1"))
  expect drawing.lines()[1].starts_with("1  ^30<  .    .   Y20! ^10= *12=  .   *12   .   ^10 ")
  expect drawing.lines()[3].contains("*10>")
}

test "a route shows each way separately" {
  wood = drawn("^10 ^25 ~ *12")
  expect route(wood, at("A1"), at("D1"))
    == "There: A1 -10m-> B1 -20m-> D1\nBack:  no way from D1 to A1"
  expect route(wood, at("A1"), at("C1")) == "There's no tree at C1."
}

test "a look gives the risk from the coming wind, which finds the tree a year taller" {
  expect look(drawn("*14"), at("A1"), 100).contains(" 16% in a windy year")
  expect look(drawn("Y8"), at("A1"), 100).contains(" 2% in a windy year")
  expect look(drawn("^6"), at("A1"), 100).contains(" 0% in a windy year")

  // Its neighbours will have grown enough to shelter it.
  expect look(drawn("^8 ^20 ^8"), at("B1"), 100).contains(" 2% in a windy year")
}

test "in a real woodlot, a look describes a den, a tree or the ground" {
  var session = Session.new(7)
  expect session.respond("look c4") == """
    C4: aspen, 23 m, worth $243.
      windfall:    0% in a windy year
      glides to:   B3 B5 C2 C3 C5 C6 D2 D4 D6 E3 E4 E5
      glides from: B3 B5 C1 C2 C3 C5 C6 D2 D4 E4 E6
    Moss's hollow at C4
      food:  G5 G2 J4 H9 J3 J8 K6 K8 K9
      mates: G6 L6 N2
    """

  expect session.respond("look g5") == """
    G5: willow, 11 m, worth $26.
      windfall:    2% in a windy year
      glides to:   G6
      glides from: D4 E5 E6 F2 G6
    """

  expect session.respond("look h1") == "H1 is the brook."
  expect session.respond("look g1") == "G1 is bare ground on the bank."
  expect session.respond("look a1") == "A1 is bare ground."
}

test "in a real woodlot, a route can come back another way, and needs trees at its ends" {
  var session = Session.new(7)
  expect session.respond("route c4 n2") == """
    There: C4 -23m-> D2 -20m-> F2 -20m-> H2 -23m-> J3 -10m-> K3 -10m-> K2 -30m-> N2
    Back:  N2 -20m-> L2 -10m-> K2 -30m-> H2 -20m-> F2 -32m-> C1 -30m-> C4
    """

  expect session.respond("route c4 a1") == "There's no tree at A1."
  expect session.respond("reach a1") == "There's no tree at A1."
}

test "look, reach and route show the one-way gaps that a cut has left" {
  var session = Session.new(7)
  play(edit session, "mark k2 k3 l2 m4; cut; yes")
  expect session.respond("look n2") == """
    N2: aspen, 24 m, worth $276.
      windfall:    0% in a windy year
      glides to:   L1 N4
      glides from: none
    Pip's hollow at N2
      food:  none
      mates: none
    """

  expect session.respond("reach k4") == """
        A    B    C    D    E    F    G    H    I    J    K    L    M    N
    1   .   Y15< ^32<  .    .    .    ,   ~~~~ ~~~~  ,    ,   Y12   .    .
    2   .    .   Y23< ^30<  .   ^32< *11< ^23< ~~~~ ~~~~  ,    .    .   Y24
    3   .   ^31< ^27<  .   Y20<  .    ,   ~~~~ ~~~~ *12=  ,    .    .    .
    4   .    .   Y23< ^32< Y22<  .    ,   ~~~~ ~~~~ *14= ^28!  .    .   Y10
    5   .   Y19< ^18<  .   ^20<  .   *11<  ,   ~~~~ ~~~~  ,    .    .    .
    6   .    .   ^20< ^21< ^31<  ,   Y21< ~~~~ ~~~~  ,   *13> Y21>  .    .
    7  ^26< ^23< ^25<  .    .    ,   ~~~~ ~~~~  ,    ,   ^28>  .   ^31>  .
    8   .    .    .    .   ^26<  ,   ^27< ~~~~ ~~~~ *13> *13> ^21>  .    .
    9   .   Y16   .    .    .   ^30< ^25< *10< ~~~~ ~~~~ *13>  .    .    .
    ! start  = there and back  > there, but no way back  < back, but no way there
    """

  expect session.respond("reach n2") == """
        A    B    C    D    E    F    G    H    I    J    K    L    M    N
    1   .   Y15  ^32   .    .    .    ,   ~~~~ ~~~~  ,    ,   Y12>  .    .
    2   .    .   Y23  ^30   .   ^32  *11  ^23  ~~~~ ~~~~  ,    .    .   Y24!
    3   .   ^31  ^27   .   Y20   .    ,   ~~~~ ~~~~ *12   ,    .    .    .
    4   .    .   Y23  ^32  Y22   .    ,   ~~~~ ~~~~ *14  ^28   .    .   Y10>
    5   .   Y19  ^18   .   ^20   .   *11   ,   ~~~~ ~~~~  ,    .    .    .
    6   .    .   ^20  ^21  ^31   ,   Y21  ~~~~ ~~~~  ,   *13  Y21   .    .
    7  ^26  ^23  ^25   .    .    ,   ~~~~ ~~~~  ,    ,   ^28   .   ^31   .
    8   .    .    .    .   ^26   ,   ^27  ~~~~ ~~~~ *13  *13  ^21   .    .
    9   .   Y16   .    .    .   ^30  ^25  *10  ~~~~ ~~~~ *13   .    .    .
    ! start  = there and back  > there, but no way back  < back, but no way there
    """

  expect session.respond("route k4 c4") == """
    There: no way from K4 to C4
    Back:  C4 -23m-> D2 -20m-> F2 -20m-> H2 -23m-> J3 -10m-> J4 -10m-> K4
    """

  expect session.respond("route c4 b9") == """
    There: C4 -20m-> C6 -15m-> B7 -20m-> B9
    Back:  no way from B9 to C4
    """

  expect session.respond("route n2 l6") == """
    There: no way from N2 to L6
    Back:  no way from L6 to N2
    """
}

// Every species at every height, scattered so that some trees are sheltered and some aren't.
fn mixed_wood(seed: u32) -> Wood {
  var wood = Wood {}, places = all_plots(), rng = random.new(seed)
  rng.shuffle(edit places)
  for species in Species.all {
    for height in 1..=species.full_height {
      wood.trees[places[wood.trees.size]] = Tree { species, height }
    }
  }

  wood
}

fn risk_shown(wood: Wood, plot: Plot) -> F64 {
  percent = look(wood, plot, 100).cut('%').0.words().last() else panic("a look has words")
  (percent.to_float() else panic("a look gives a risk")) / 100.0
}

test "each tree blows down as often as a look at it said that it would" {
  set_time_limit(120s)
  wood = mixed_wood(each(1, 2))
  var falls = Map<Plot, Int>(), windy_years = 0
  for seed in 0..3000 {
    var game = Game.in_wood(wood, random.new(u32(seed)))
    survey = game.end_year()
    windy_years += survey.weather.force  // A year of gales counts twice.
    for plot in survey.blown_down { falls.increment(plot) }
  }

  // This allows four standard deviations, which is nothing for a tree that's said to be safe.
  for plot, _ in wood.trees {
    expected = F64(windy_years) * risk_shown(wood, plot)
    expect (F64(falls.get(plot) else 0) - expected).abs() <= 4.0 * expected.sqrt()
  }
}
