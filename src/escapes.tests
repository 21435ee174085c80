import ./drawings { at, drawn, plots }
import ./seasons { after_seeking_food, year_in }

test "a stranded family lasts one winter" {
  (wood, _) = after_seeking_food(year_in(drawn("Y24@ *15"), cut: "B1"))
  expect wood.homes() == plots("A1")
  (later, events) = after_seeking_food(year_in(wood))
  expect events == [:starved] and later.homes().is_empty() and later.dens() == plots("A1")
}

test "a stranded family recovers if its food comes back" {
  var wood = after_seeking_food(year_in(drawn("Y24@ *15 *8"), cut: "B1")).0
  wood.trees[at("B1")] = wood.trees[at("C1")]
  wood.trees[at("B1")].grow()
  (later, events) = after_seeking_food(year_in(wood))
  expect events.is_empty() and later.family_at(at("A1")) == Family { number: 0 }
}

test "a family escapes by a one-way glide, to a den that has food" {
  (wood, events) =
    after_seeking_food(year_in(drawn("*10 ^30@ . . ^10o *10\n.\n.\n. ^10o"), cut: "A1"))
  expect events == [:escaped(:cutting, at("E1"))] and wood.homes() == plots("E1")
}

test "when two families need one refuge, the older gets it" {
  (_, events) =
    after_seeking_food(year_in(drawn("*10 ^30@ . . ^10o . . ^30@ *10\n. . . . *10"), cut: "A1 I1"))
  expect events == [:escaped(:cutting, at("E1")), :stranded(:cutting, 4)]
}
