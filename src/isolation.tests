import ./drawings { at, drawn_game, plots }

test "a den is isolated by a loss, by a peril or by both, and the dens come in order" {
  var game = drawn_game("*10 ^20@ . ^10 ^10 *10\n. ^10\n. ^10@")
  game.mark(at("A1"))
  expect isolated_dens(game).values() == [:cut_off(:food), :cut_off(:food)]
  game.fell_marked()
  expect isolated_dens(game).is_empty()

  game.mark(at("D1"))
  expect isolated_dens(game).values() == [:in_peril(:trapped), :in_peril(:trapped)]
  game.mark(at("B2"))
  expect isolated_dens(game).keys() == plots("B1 B3")
  expect isolated_dens(game)[at("B1")] == :both(:mate, :trapped)
}
