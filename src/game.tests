import ./drawings { at, drawn_game, plots }

test "felling takes the marked trees and pays for them" {
  var game = drawn_game("^30 ^20 ^10")
  for plot in plots("A1 B1 C1 A1") { game.mark(plot) }
  game.unmark(at("B1"))
  game.fell_marked()
  expect game.cash() == starting_cash + 540 + 20
  expect game.wood.trees.keys() == plots("B1") and game.marked.is_empty()
}

test "bare ground and a family's tree can't be marked" {
  var game = drawn_game(". Y24@")
  expect game.mark(at("A1")) fails :no_tree
  expect game.mark(at("B1")) fails :protected
  expect game.unmark(at("B1")) fails :not_marked
}

test "a seedling needs bare ground, and a willow needs the bank" {
  var game = drawn_game("~ . . ^10")
  expect game.plant(:aspen, at("A1")) fails :in_brook
  expect game.plant(:aspen, at("D1")) fails :has_tree
  expect game.plant(:willow, at("C1")) fails :too_dry
  game.plant(:willow, at("B1"))
  expect game.wood.trees[at("B1")] == Tree { species: :willow, height: 2 }
  expect game.cash() == starting_cash - 30
}

test "the nursery sells three seedlings a year" {
  var game = drawn_game(".")
  for plot in plots("A1 A2 A3") { game.plant(:spruce, plot) }
  expect game.plant(:spruce, at("A4")) fails :no_seedlings
}

test "a box needs a sturdy tree, at least 30 m from every other den" {
  var game = drawn_game("Y20@ . ^10 ^10 . . *12 ^9")
  expect game.hang_box(at("B1")) fails :no_tree
  expect game.hang_box(at(each("A1", "C1"))) fails :in_territory
  expect game.hang_box(at(each("G1", "H1"))) fails :unfit_for_box
  game.hang_box(at("D1"))
  expect game.wood.dens() == plots("A1 D1") and game.cash() == starting_cash - 80
}

test "nothing is bought on credit" {
  var game = drawn_game("^10")
  game.accounts.opening_cash = 29
  expect game.plant(:spruce, at("B1")) fails :no_money
  expect game.hang_box(at("A1")) fails :no_money
}

test "the year's end pays for a living, grows the trees and restocks the nursery" {
  var game = drawn_game("^30")
  game.mark(at("A1"))
  game.fell_marked()
  game.plant(:aspen, at("A1"))
  survey = game.end_year()
  expect survey.accounts == Accounts { opening_cash: 400, timber: 540, supplies: 30, living: 700 }
  expect game.cash() == 210 and game.year == 2 and game.seedlings_left == 3
  expect game.wood.trees[at("A1")].height == 5
}

test "windfall fetches a quarter of its price" {
  var game = drawn_game("^32o")
  loop {
    market = game.market
    survey = game.end_year()
    if survey.blown_down.is_empty() { continue }
    expect survey.accounts.salvage == price(32, market) / 4
    expect survey.dens_blown_down == plots("A1") and game.wood.trees.is_empty()
    break
  }
}
