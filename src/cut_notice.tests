// Cuts in real woodlots, where a family is already in trouble.
import ./playing { play }
import ./plot { Plot }
import ./session { Session }

test "a cut that takes the way to a refuge names the family" {
  var session = Session.new(71)
  play(edit session, "mark k9; cut; yes; next; box k6; mark n7")
  expect session.respond("cut") == """
    Felling 1 tree pays $77: N7
    WARNING: this would isolate 1 den.
      Fern's hollow at N9: would starve this year
    Cut? (yes/no)
    """
}

test "a cut that takes the refuge names the family, and the refuge too" {
  var session = Session.new(62)
  play(edit session, "mark b5; cut; yes; next; box d2; mark d2")
  expect session.respond("cut") == """
    Felling 1 tree pays $160: D2
    WARNING: this would isolate 2 dens.
      Moss's hollow at A4: would starve this year
      the empty box at D2: felled with its tree
    Cut? (yes/no)
    """
}

test "a cut names a family that the year's growth would have saved, and it does starve" {
  var session = Session.new(362)
  play(edit session, "mark a6 c6; cut; yes; next; box e4")
  var spared = copy session
  play(edit session, "mark d2")
  expect session.respond("cut") == """
    Felling 1 tree pays $480: D2
    WARNING: this would isolate 1 den.
      Juno's hollow at C8: would starve this year
    Cut? (yes/no)
    """

  play(edit session, "yes")
  expect session.respond("next").contains("C8 Juno      stranded for a second year, and STARVED.")
  play(edit spared, "next")
  expect spared.respond("yes").contains("C8 Juno      a litter of")
}

test "a family that would starve and lose its mate has one line" {
  var session = Session.new(152)
  play(edit session, "mark k7 n7; cut; yes; next; mark m5")
  expect session.respond("cut") == """
    Felling 1 tree pays $265: M5
    WARNING: this would isolate 2 dens.
      Juno's hollow at K8: no round trip to a mate, and would starve this year
      Moss's hollow at N1: no round trip to a mate
    Cut? (yes/no)
    """
}

test "a family that would starve comes in the usual order" {
  var session = Session.new(132)
  play(edit session, "mark g7; cut; yes; next; box a2; mark d8")
  expect session.respond("cut") == """
    Felling 1 tree pays $29: D8
    WARNING: this would isolate 3 dens.
      Pip's hollow at D9: no round trip to food or to a mate
      Moss's hollow at E1: no round trip to a mate
      Fern's hollow at M7: would starve this year
    Cut? (yes/no)
    """
}

test "one cut can starve two families, and leave the others with less" {
  var session = Session.new(35)
  play(edit session, "mark d4 e1; cut; yes; next; mark f3")
  expect session.respond("cut") == """
    Felling 1 tree pays $707: F3
    WARNING: this would isolate 2 dens.
      Pip's hollow at C1: would starve this year
      Moss's hollow at D5: would starve this year
    Some families would have less within reach.
      Fern's hollow at I1: keeps 5 of 7 willows, 1 of 1 mate
      Juno's hollow at I7: keeps 5 of 7 willows, 1 of 1 mate
    Cut? (yes/no)
    """

  expect session.respond("no") == "Nothing was cut, and the marks stay."
}

test "a cut that takes the way to every box site names the family" {
  var session = Session.new(71)
  play(edit session, "mark k9; cut; yes; next; mark n7")
  expect session.respond("cut") == """
    Felling 1 tree pays $77: N7
    WARNING: this would isolate 1 den.
      Fern's hollow at N9: could no longer escape to a new box
    Cut? (yes/no)
    """
}

test "a family that lost its food earlier in the year can lose its last box site too" {
  var session = Session.new(167)
  play(edit session, "mark j7 k5; cut; yes; mark m6")
  expect session.respond("cut") == """
    Felling 1 tree pays $540: M6
    WARNING: this would isolate 1 den.
      Juno's hollow at N5: could no longer escape to a new box
    Cut? (yes/no)
    """
}

test "a family that would lose its mate and its last box site has one line" {
  var session = Session.new(73)
  play(edit session, "mark i8 j8 k8; cut; yes; next; box i9; mark n6")
  expect session.respond("cut") == """
    Felling 1 tree pays $201: N6
    WARNING: this would isolate 2 dens.
      Pip's hollow at L2: no round trip to a mate
      Moss's hollow at N8: no round trip to a mate, and could no longer escape to a new box
    Cut? (yes/no)
    """
}

test "a tree that a rescue needs is neither recommended nor sold, even before the box is up" {
  var session = Session.new(167)
  play(edit session, "mark j7 k5; cut; yes; next")
  expect session.respond("sell m6") == """
    WARNING: this would isolate 1 den.
      Juno's hollow at N5: could no longer escape to a new box
    Nothing was sold.
    To go ahead anyway, use mark and then cut.
    """

  cruise = session.respond("cruise")
  expect cruise.lines()[6].words().get(13) == "^31!"
  expect cruise.ends_with("Best safe trees: C7 $773, F5 $773, B9 $637, D3 $518, D7 $464")

  play(edit session, "sell c7; box b8")
  expect session.respond("sell m6").contains("at N5: would starve this year\nNothing was sold.")
  play(edit session, "sell f5")
  expect session.respond("next")
    .contains("N5 Juno      stranded since last year, but escaped to B8.")
}

test "a tree that a family's last chance of a litter needs is neither recommended nor sold" {
  var session = Session.new(1377)
  play(edit session, "sell k7 b7 g4; plant willow g4; next")
  play(edit session, "sell b4; plant spruce m5; box j6; next")
  play(edit session, "sell b9; plant aspen m7; box j9; next")
  expect session.respond("sell e5") == """
    WARNING: this would isolate 1 den.
      Juno's hollow at B1: would die out this year
    Nothing was sold.
    To go ahead anyway, use mark and then cut.
    """

  cruise = session.respond("cruise")
  expect cruise.lines()[5].words().get(5) == "^32!"
  expect cruise.ends_with("Best safe trees: B3 $786, G2 $786, K1 $786, L7 $786, M1 $786")

  // Fern isn't named, since she dies out either way.
  play(edit session, "mark e5")
  expect session.respond("cut") == """
    Felling 1 tree pays $786: E5
    WARNING: this would isolate 1 den.
      Juno's hollow at B1: would die out this year
    Cut? (yes/no)
    """

  play(edit session, "yes")
  survey = session.respond("next")
  expect survey.contains("Juno      DIED OUT, with no heirs: STRANDED from all mates by cutting.")
  expect survey.contains("Fern      DIED OUT, with no heirs: too few willows.")
}

test "a stranded family isn't named for a cut that makes no difference to it" {
  var session = Session.new(82)
  play(edit session, "mark d4; cut; yes; next; mark a1")
  expect session.respond("cut")
    == "Felling 1 tree pays $268: A1\nNo den would be isolated.\nCut? (yes/no)"
}

test "cuts that are called off make no difference to the years that follow" (plots: [Plot; 3]) {
  var asking = Session.new(71)
  play(edit asking, "mark k9; cut; yes; next; box k6")
  var silent = copy asking
  for plot in plots {
    play(edit asking, "mark n7 {plot}; cut; no; cut; unmark all")
    for line in ["next", "yes"] {
      if silent.state != :over { expect asking.respond(line) == silent.respond(line) }
    }
  }
}
