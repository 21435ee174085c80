import ./drawings { at, drawn }

test "a glide needs a launch that's as tall as the gap is wide" {
  expect drawn("^30 . . ^10").can_glide(at("A1"), at("D1"))
  expect not drawn("^29 . . ^10").can_glide(at("A1"), at("D1"))
}

test "a diagonal is a little over 14 m" {
  expect drawn("^15 .\n. ^10").can_glide(at("A1"), at("B2"))
  expect not drawn("^14 .\n. ^10").can_glide(at("A1"), at("B2"))
}

test "a gap that's crossed one way may be too wide on the return" {
  wood = drawn("^25 ~ *12")
  expect wood.can_glide(at("A1"), at("C1")) and not wood.can_glide(at("C1"), at("A1"))
}

test "a glide needs a tree at each end" {
  wood = drawn("^30 .")
  expect not wood.can_glide(at("A1"), at("B1")) and not wood.can_glide(at("B1"), at("A1"))
  expect not wood.can_glide(at("A1"), at("A1"))
}
