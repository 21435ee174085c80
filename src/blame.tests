import ./drawings { at, drawn }
import ./playing { play }
import ./seasons { after_seeking_food, year_in, year_of_first_family }
import ./session { Session }

test "the blame for lost food goes to whatever took the last route" {
  wood = drawn("Y24@ ^15 *15 . ^10\n. ^15")
  expect after_seeking_food(year_in(wood, cut: "B1 B2", blown: "E1")).1 == [:stranded(:cutting, 4)]
  expect after_seeking_food(year_in(wood, cut: "B1", blown: "B2")).1 == [:stranded(:windfall, 4)]
  expect after_seeking_food(year_in(wood, cut: "B1", blown: "E1")).1.is_empty()
}

test "a family that escapes isn't its own lost mate" {
  wood = drawn("^30@ ^10 ^10 ^10o *10")
  expect year_of_first_family(year_in(wood, cut: "B1"))
    == [:escaped(:cutting, at("D1")), :no_litter(:no_mate(none), 3)]
  expect year_of_first_family(year_in(wood, blown: "B1"))
    == [:escaped(:windfall, at("D1")), :no_litter(:no_mate(none), 3)]
}

test "a family that leaves its mate behind is stranded from it by whatever drove it out" {
  wood = drawn("*10 ^30@ . . ^10o *10\n. ^10@")
  expect year_of_first_family(year_in(wood, cut: "A1"))
    == [:escaped(:cutting, at("E1")), :no_litter(:no_mate(:cutting), 3)]
  expect year_of_first_family(year_in(wood, blown: "A1"))
    == [:escaped(:windfall, at("E1")), :no_litter(:no_mate(:windfall), 3)]
}

test "windfall is blamed if it took the mate that a family would have found at its refuge" {
  wood = drawn("*10 ^30@ . . ^10o *10 ^10 ^10@\n. ^10@")
  expect year_of_first_family(year_in(wood, cut: "A1", blown: "G1"))
    == [:escaped(:cutting, at("E1")), :no_litter(:no_mate(:windfall), 3)]
}

test "windfall isn't blamed for a mate that a family would have left behind anyway" {
  wood = drawn("*10 ^30@ . . ^10o *10\n. ^10\n. ^10@")
  expect year_of_first_family(year_in(wood, cut: "A1", blown: "B2"))
    == [:escaped(:cutting, at("E1")), :no_litter(:no_mate(:cutting), 3)]
}

test "this year isn't blamed when families that were stranded last year part" {
  var wood = after_seeking_food(year_in(drawn("*10 ^30@ . . ^10o *8\n. ^10@"), cut: "A1")).0
  wood.trees[at("F1")].grow()
  expect year_of_first_family(year_in(wood))
    == [:escaped(none, at("E1")), :no_litter(:no_mate(none), 3)]
}

test "windfall isn't blamed when a family leaves its mate for a new hollow" {
  var history = year_in(drawn("*10 ^30@ . . Y20 *10\n. ^10@"), cut: "A1")
  history.after_wind.trees[at("E1")].den = Den { kind: :hollow }
  expect year_of_first_family(history)
    == [:escaped(:cutting, at("E1")), :no_litter(:no_mate(:cutting), 3)]
}

test "windfall is blamed if it kept away a mate that a lone family had never had" {
  wood = drawn("*10 ^10@ ^10o . . ^30@ *10")
  expect year_of_first_family(year_in(wood, cut: "G1", blown: "C1"))
    == [:no_litter(:no_mate(:windfall), 3)]
}

test "a cut is blamed if it keeps an escaping family's mate from following" {
  var session = Session.new(675)
  play(edit session, "mark f2 d4; cut; yes; next; box j1; box g2; mark g5; cut; yes")
  expect session.respond("next")
    .contains("G2 Pip       no litter: STRANDED from all mates by cutting.")
}

test "a cut is blamed for the mates that a family would have gained, though it isolates no den" {
  var session = Session.new(17)
  play(edit session, "mark k2 k3; cut; yes; next; box h1; mark d3")
  expect session.respond("cut").contains("No den would be isolated.")
  play(edit session, "yes")
  expect session.respond("next")
    .contains("H1 Pip       no litter: STRANDED from all mates by cutting.")
}

test "a cut isn't blamed for a mate that would have been lost anyway" {
  var session = Session.new(73)
  play(edit session, "mark i8 j8 k8; cut; yes; next; box i9; mark n6; cut; yes")
  expect session.respond("next").contains("I9 Pip       no litter: no round trip to a mate.")
}

test "windfall isn't blamed for a refuge whose fall made room for another" {
  var session = Session.new(9691)
  play(edit session, "mark d9 g5 k4; cut; yes; box i9")
  expect session.respond("next")
    .contains("H7 Pip       no litter: STRANDED from all mates by cutting.")
}
