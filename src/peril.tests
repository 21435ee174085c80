import ./drawings { at, drawn, drawn_game, plots }

// Fells the willow at A1, which is all the food that B1 has, and then marks the trees in `cut`.
fn peril_of_hungry_family(drawing: Str, cut: Str) -> Peril? {
  var game = drawn_game(drawing)
  game.mark(at("A1"))
  game.fell_marked()
  for plot in plots(cut) { game.mark(plot) }
  perils(game).get(at("B1"))
}

test "a box site goes with its tree, its food or the way there, which needs no way back" {
  expect peril_of_hungry_family("*10 ^20@ . ^10 ^10 *10", cut: each("D1", "E1", "F1")) == :trapped
}

test "a box site's food and route can come with the year's growth, but its height can't" {
  expect peril_of_hungry_family("*10 ^18@ . ^8 ^10 *8", cut: "D1") == :trapped
  expect peril_of_hungry_family("*10 ^20@ . ^10 ^9 *10", cut: "D1") is none
}

test "felling an empty den can make room for another box site" {
  wood = drawn(". ^20@ . ^10 ^10 *10 ^10 ^10o\n. . . *10 *10 *10")
  expect has_box_site(wood, at("B1"))
  expect not has_box_site(wood.without(Set.of(plots("E1"))), at("B1"))
  expect has_box_site(wood.without(Set.of(plots("E1 H1"))), at("B1"))
}

test "a family that would still escape to a den needs no box site" {
  expect peril_of_hungry_family("*10 ^20@ . ^10 ^10 *10\n.\n*10 ^10o", cut: "D1") is none
}
