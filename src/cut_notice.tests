// How the question reads. Which families are in peril is tested in peril.tests.
import ./drawings { drawn_session }
import ./playing { play }
import ./session { Session }

test "the question names each den that the cut would isolate, and what it would lose" {
  var session = drawn_session("*10 Y20@ . ^20 . Y20@ . ^20o . . . . ^10o *10")
  expect session.respond("mark d1 h1 n1") == "3 trees marked, worth $340."
  expect session.respond("cut") == """
    Felling 3 trees pays $340: D1 H1 N1
    WARNING: this would isolate 4 dens.
      Pip's hollow at B1: no round trip to a mate
      Moss's hollow at F1: no round trip to food or to a mate
      the empty box at H1: felled with its tree
      the empty box at M1: no round trip to food
    Cut? (yes/no)
    """
}

test "the question mentions families that would lose some of their food" {
  var session = drawn_session("*10 Y20@ ^10 *10")
  play(edit session, "mark c1")
  expect session.respond("cut") == """
    Felling 1 tree pays $20: C1
    No den would be isolated.
    Some families would have less within reach.
      Pip's hollow at B1: keeps 1 of 2 willows, 0 of 0 mates
    Cut? (yes/no)
    """
}

test "a family that would starve and lose its mate has one line" {
  var session = Session.new(152)
  play(edit session, "mark k7 n7; cut; yes; next; mark m5")
  expect session.respond("cut") == """
    Felling 1 tree pays $265: M5
    WARNING: this would isolate 2 dens.
      Juno's hollow at K8: no round trip to a mate, and would starve this year
      Moss's hollow at N1: no round trip to a mate
    Cut? (yes/no)
    """
}

test "a family that would starve comes in the usual order" {
  var session = Session.new(132)
  play(edit session, "mark g7; cut; yes; next; box a2; mark d8")
  expect session.respond("cut") == """
    Felling 1 tree pays $29: D8
    WARNING: this would isolate 3 dens.
      Pip's hollow at D9: no round trip to food or to a mate
      Moss's hollow at E1: no round trip to a mate
      Fern's hollow at M7: would starve this year
    Cut? (yes/no)
    """
}

test "one cut can starve two families, and leave the others with less" {
  var session = Session.new(35)
  play(edit session, "mark d4 e1; cut; yes; next; mark f3")
  expect session.respond("cut") == """
    Felling 1 tree pays $707: F3
    WARNING: this would isolate 2 dens.
      Pip's hollow at C1: would starve this year
      Moss's hollow at D5: would starve this year
    Some families would have less within reach.
      Fern's hollow at I1: keeps 5 of 7 willows, 1 of 1 mate
      Juno's hollow at I7: keeps 5 of 7 willows, 1 of 1 mate
    Cut? (yes/no)
    """

  expect session.respond("no") == "Nothing was cut, and the marks stay."
}

test "a family that would lose its mate and its last box site has one line" {
  var session = Session.new(73)
  play(edit session, "mark i8 j8 k8; cut; yes; next; box i9; mark n6")
  expect session.respond("cut") == """
    Felling 1 tree pays $201: N6
    WARNING: this would isolate 2 dens.
      Pip's hollow at L2: no round trip to a mate
      Moss's hollow at N8: no round trip to a mate, and could no longer escape to a new box
    Cut? (yes/no)
    """
}

test "a family that would lose its mate and die out has one line, and it does die out" {
  var session = Session.new(173)
  play(edit session, "sell f9; plant willow i5; plant aspen c6; plant willow f5; next")
  play(edit session, "mark d5; cut; yes; plant spruce a7; plant aspen a1; plant willow i4; next")
  play(edit session, "sell b5; mark e6; cut; yes; plant aspen e8; plant spruce e6; plant aspen n9")
  play(edit session, "next; mark k5")
  expect session.respond("cut") == """
    Felling 1 tree pays $734: K5
    WARNING: this would isolate 1 den.
      Fern's hollow at N2: no round trip to a mate, and would die out this year
    Some families would have less within reach.
      Pip's hollow at A9: keeps 6 of 7 willows, 2 of 3 mates
      Juno's hollow at D7: keeps 6 of 7 willows, 2 of 3 mates
      Moss's hollow at M7: keeps 6 of 7 willows, 2 of 3 mates
    Cut? (yes/no)
    """

  play(edit session, "yes")
  expect session.respond("next")
    .contains("N2 Fern      DIED OUT, with no heirs: STRANDED from all mates by cutting.")
}
