import ./drawings { drawn, drawn_session }
import ./foresters { Forester }
import ./playing { play }
import ./session { Session }

fn played(forester: Forester, seed: u32) -> Game {
  var game = Game.new(seed)
  while ending(game) is none {
    forester.work(edit game)
    _ = game.end_year()
  }

  game
}

test "retirement comes after year 20, and a win takes seven thriving families" {
  var game = Game.new(3)
  while game.year <= 20 {
    expect ending(game) is none
    Forester.careful.work(edit game)
    _ = game.end_year()
  }

  expect thriving_families(game.wood) >= 7 and ending(game) == :thriving
  expect farewell(game, :thriving).contains("You win!\n  Years:              20 of 20\n")

  // Felling the willows leaves the families in place, but with nothing to eat.
  for plot, tree in copy game.wood.trees {
    if tree.species == :willow { game.mark(plot) }
  }

  game.fell_marked()
  expect ending(game) == :struggling
}

test "the game is lost when the last family starves" {
  var session = drawn_session("Y20@ *10 ^32 ^32 ^32")
  play(edit session, "mark b1 c1 d1 e1; cut; yes")
  expect session.respond("next").contains("A1 Pip       STRANDED by cutting")
  expect session.respond("next").contains("The last flying squirrel has gone")
  expect session.state == :over
}

fn wins(forester: Forester) -> Int {
  List.filled_by(8, seed => played(forester, u32(seed))).count(game => ending(game) == :thriving)
}

test "a careful forester usually wins" {
  set_time_limit(120s)
  expect wins(:careful) >= 5
}

test "neither selling the tallest trees nor buying nothing wins" {
  set_time_limit(120s)
  expect wins(each(:careless, :miserly)) == 0
}

test "a thriving family has both food and a mate" {
  expect thriving_families(drawn("*10 Y20@ . Y20@")) == 2
  expect thriving_families(drawn("*10 Y20@ . Y19@")) == 0
  expect thriving_families(drawn("*9 Y20@ . Y20@")) == 0
}

test "a forester who sells nothing is bankrupt after a year" {
  var session = Session.new(7)
  play(edit session, "next; no; next")
  expect session.respond("y").ends_with("""
    You couldn't make a living, and the woodlot is sold. You lose.
      Years:              1 of 20
      Thriving families:  4, for a goal of 7
      Kits born:          10
      Savings:            -$300
    """)

  expect session.state == :over
}

test "a wood with no family left is lost, however much money there is" {
  var session = Session.new(156)
  play(edit session, "mark b7 d7; cut; yes; plant spruce e5; plant willow g1; plant spruce a1")
  play(edit session, "next; mark l9; cut; yes; plant willow k4; plant willow j8; plant spruce f1")
  expect session.respond("next").ends_with("""
    The last flying squirrel has gone from the wood. You lose.
      Years:              2 of 20
      Thriving families:  0, for a goal of 7
      Kits born:          0
      Savings:            $735
    """)

  expect session.state == :over
}

// Twenty years on woodlot 134, up to the last `next`.
const winning_game = """
  sell j5 c1; plant spruce m7; plant willow h3; plant spruce c2; next
  mark g8 h7 m9; cut; yes; plant willow h9; plant willow h1; plant willow e6; next
  sell c3; plant willow g7; plant spruce c5; plant willow h7; next
  mark k2; cut; yes; plant spruce l5; plant aspen k6; plant aspen c4; next
  sell g7; mark c7 c8 j6; cut; yes; plant spruce a9; plant spruce m2; plant aspen a4; next
  plant spruce c7; plant willow d2; plant spruce l8; next
  sell n4 m5 c9; plant aspen i4; plant willow h4; plant willow g8; next
  plant willow h2; plant aspen n9; plant aspen b9; next
  mark d3 e2 h5; cut; yes; plant aspen l9; plant willow h5; plant aspen m5; box i5; next
  plant spruce l7; plant willow d3; plant spruce n1; next
  sell a1; plant willow e2; plant spruce c1; plant willow h8; next
  mark a7 l4; cut; yes; plant willow d8; plant aspen k9; plant spruce k4; next
  sell l2 k1; plant willow g7; plant willow h7; plant willow d6; next
  mark g3 k3 n2 n5; cut; yes; plant spruce k3; plant willow g3; plant spruce a2; next
  plant willow d7; plant willow h1; plant spruce a7; next
  plant spruce j4; plant aspen k7; box d9; next
  sell j8 a6; plant willow d5; next
  mark c2 c4 k6 l5; cut; yes; plant spruce k6; plant willow e9; plant aspen b2; next
  plant aspen j6; plant spruce m3; plant aspen a5; box l8; next
  sell m2 d6; plant spruce i7; plant spruce n2; plant aspen l6
  """

test "retiring with just seven thriving families wins" {
  var session = Session.new(134)
  play(edit session, winning_game)
  expect session.respond("next").ends_with("""
    You retire, and the dusk is full of gliding squirrels. You win!
      Years:              20 of 20
      Thriving families:  7, for a goal of 7
      Kits born:          260
      Savings:            $207
    """)

  expect session.state == :over
}

// Twenty years on woodlot 216, up to the last `next`.
const losing_game = """
  sell m3 j7; mark e1 f7 k4 l4; cut; yes; plant spruce l8; next
  plant spruce c5; plant aspen l5; plant willow f7; next
  plant willow i1; plant spruce f6; plant willow j7; next
  plant aspen n9; plant willow f2; plant aspen c4; next
  sell m2 i8 g5 b5; plant willow j5; plant aspen l1; plant willow g7; next
  plant spruce m4; plant willow i8; plant willow j1; next
  plant aspen n1; plant spruce a1; plant spruce b1; next
  mark c4; cut; yes; sell n7 m7 j8 c3; plant aspen k6; plant spruce m8; plant spruce b9; next
  plant willow g4; plant willow j2; plant aspen l3; next
  plant aspen k5; plant aspen b6; plant aspen e8; next
  plant willow f4; plant willow f3; plant spruce a9; box n9; next
  mark e9 g2 j6 k2; cut; yes; plant willow f9; plant aspen c7; plant spruce k1; next
  plant willow j8; plant spruce l4; plant aspen c5; next
  plant spruce d9; plant spruce d8; plant spruce a5; next
  plant willow j6; plant aspen d4; plant willow f1; next
  plant willow g9; plant aspen b2; next
  sell k5; mark d5 l8 n8; cut; yes; plant aspen n8; plant spruce m7; plant spruce b7; next
  sell f9; mark f8 m5 m6; cut; yes; plant willow g2; plant spruce c6; plant willow j9; next
  plant spruce c4; plant spruce f5; plant spruce a7; next
  mark b4 e7 f6 l1; cut; yes; plant willow f7; plant willow g6; plant aspen a1
  """

test "retiring with too few thriving families loses" {
  var session = Session.new(216)
  play(edit session, losing_game)
  expect session.respond("next").ends_with("""
    You retire, but too few families are thriving for the colony to last. You lose.
      Years:              20 of 20
      Thriving families:  3, for a goal of 7
      Kits born:          224
      Savings:            $1,510
    """)

  expect session.state == :over
}
