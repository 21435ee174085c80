import ./drawings { at, drawn }

test "a route climbs each tree on the way, and takes the fewest glides" {
  wood = drawn("^10 ^30 ^10 ^10 ^10 *10")
  expect find_route(wood, at("A1"), at("F1")) == ["A1", "B1", "E1", "F1"].map(name => at(name))
}

test "a way there isn't a way back" {
  wood = drawn("^30 ~ ~ *15")
  expect can_reach(wood, at("A1"), at("D1")) and not can_reach(wood, at("D1"), at("A1"))
  expect not can_reach_and_return(wood, at("A1"), at("D1"))
  expect not can_reach_and_return(wood, at("D1"), at("A1"))
}

test "the way back can be another way" {
  wood = drawn("^30 ~ ~ *15\n^10 ~ ~ ^30")
  expect find_route(wood, at("A1"), at("D1")) == [at("A1"), at("D1")]
  expect find_route(wood, at("D1"), at("A1")) == ["D1", "D2", "A2", "A1"].map(name => at(name))
  expect can_reach_and_return(wood, at("A1"), at("D1"))
}

test "a squirrel can land on a sapling, but can't leave it" {
  wood = drawn("^10 ^9 ^10")
  expect can_reach(wood, at("A1"), at("B1")) and not can_reach(wood, at("A1"), at("C1"))
}
