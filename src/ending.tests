import ./drawings { drawn, drawn_session }
import ./foresters { Forester }
import ./playing { play }

fn played(forester: Forester, seed: u32) -> Game {
  var game = Game.new(seed)
  while ending(game) is none {
    forester.work(edit game)
    _ = game.end_year()
  }

  game
}

test "retirement comes after year 20, and a win takes seven thriving families" {
  var game = Game.new(3)
  while game.year <= 20 {
    expect ending(game) is none
    Forester.careful.work(edit game)
    _ = game.end_year()
  }

  expect thriving_families(game.wood) >= 7 and ending(game) == :thriving
  expect farewell(game, :thriving).contains("You win!\n  Years:              20 of 20\n")

  // Felling the willows leaves the families in place, but with nothing to eat.
  for plot, tree in copy game.wood.trees {
    if tree.species == :willow { game.mark(plot) }
  }

  game.fell_marked()
  expect ending(game) == :struggling
}

test "the game is lost when the last family starves" {
  var session = drawn_session("Y20@ *10 ^32 ^32 ^32")
  play(edit session, "mark b1 c1 d1 e1; cut; yes")
  expect session.respond("next").contains("A1 Pip       STRANDED by cutting")
  expect session.respond("next").contains("The last flying squirrel has gone")
  expect session.state == :over
}

fn wins(forester: Forester) -> Int {
  List.filled_by(8, seed => played(forester, u32(seed))).count(game => ending(game) == :thriving)
}

test "a careful forester usually wins" {
  set_time_limit(120s)
  expect wins(:careful) >= 5
}

test "neither selling the tallest trees nor buying nothing wins" {
  set_time_limit(120s)
  expect wins(each(:careless, :miserly)) == 0
}

test "a thriving family has both food and a mate" {
  expect thriving_families(drawn("*10 Y20@ . Y20@")) == 2
  expect thriving_families(drawn("*10 Y20@ . Y19@")) == 0
  expect thriving_families(drawn("*9 Y20@ . Y20@")) == 0
}
