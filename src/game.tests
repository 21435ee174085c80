import ./drawings { at, drawn_game, plots }

test "felling takes the marked trees and pays for them" {
  var game = drawn_game("^30 ^20 ^10")
  for plot in plots("A1 B1 C1 A1") { game.mark(plot) }
  game.unmark(at("B1"))
  game.fell_marked()
  expect game.cash == starting_cash + 540 + 20
  expect game.wood.trees.keys() == plots("B1") and game.marked.is_empty()
}

test "bare ground and a family's tree can't be marked" {
  var game = drawn_game(". Y24@")
  expect game.mark(at("A1")) fails :no_tree
  expect game.mark(at("B1")) fails :protected
  expect game.unmark(at("B1")) fails :not_marked
}
