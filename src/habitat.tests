import ./drawings { at, drawn, plots }

test "food with no way back isn't usable" {
  expect not has_access(drawn("Y24@ . *15"), at("A1"), :food)
  expect has_access(drawn("Y24@ ^10 *15"), at("A1"), :food)
}

test "food with no way there isn't usable" {
  expect not has_access(drawn("Y14@ . ^30 *15"), at("A1"), :food)
}

test "only grown willows are food, and the nearest comes first" {
  expect sources(drawn("*12 ^20 Y24@ *10 *9"), at("C1"), :food) == plots("D1 A1")
}

test "a mate is another family, with a way there and back" {
  wood = drawn("Y20@ . Y20@ ^30o . . Y24@")
  expect sources(wood, at("A1"), :mate) == plots("C1")
  expect sources(wood, at("D1"), :mate) == plots("C1 A1")
  expect not has_access(wood, at("G1"), :mate)
}
