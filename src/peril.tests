import ./drawings { at, drawn, drawn_game, drawn_session, plots }
import ./playing { play }
import ./prose { dollars }
import ./session { Session }

// Fells the willow at A1, which is all the food that B1 has, and then marks the trees in `cut`.
fn peril_of_hungry_family(drawing: Str, cut: Str) -> Peril? {
  var game = drawn_game(drawing)
  game.mark(at("A1"))
  game.fell_marked()
  for plot in plots(cut) { game.mark(plot) }
  perils(game).get(at("B1"))
}

test "a box site goes with its tree, its food or the way there, which needs no way back" {
  expect peril_of_hungry_family("*10 ^20@ . ^10 ^10 *10", cut: each("D1", "E1", "F1")) == :trapped
}

test "a box site's food and route can come with the year's growth, but its height can't" {
  expect peril_of_hungry_family("*10 ^18@ . ^8 ^10 *8", cut: "D1") == :trapped
  expect peril_of_hungry_family("*10 ^20@ . ^10 ^9 *10", cut: "D1") is none
}

test "felling an empty den can make room for another box site" {
  wood = drawn(". ^20@ . ^10 ^10 *10 ^10 ^10o\n. . . *10 *10 *10")
  expect has_box_site(wood, at("B1"))
  expect not has_box_site(wood.without(Set.of(plots("E1"))), at("B1"))
  expect has_box_site(wood.without(Set.of(plots("E1 H1"))), at("B1"))
}

test "a family that would still escape to a den needs no box site" {
  expect peril_of_hungry_family("*10 ^20@ . ^10 ^10 *10\n.\n*10 ^10o", cut: "D1") is none
}

test "a cut that takes the way to a refuge names the family" {
  var session = Session.new(71)
  play(edit session, "mark k9; cut; yes; next; box k6; mark n7")
  expect session.respond("cut") == """
    Felling 1 tree pays $77: N7
    WARNING: this would isolate 1 den.
      Fern's hollow at N9: would starve this year
    Cut? (yes/no)
    """
}

test "a cut that takes the refuge names the family, and the refuge too" {
  var session = Session.new(62)
  play(edit session, "mark b5; cut; yes; next; box d2; mark d2")
  expect session.respond("cut") == """
    Felling 1 tree pays $160: D2
    WARNING: this would isolate 2 dens.
      Moss's hollow at A4: would starve this year
      the empty box at D2: felled with its tree
    Cut? (yes/no)
    """
}

test "a cut names a family that the year's growth would have saved, and it does starve" {
  var session = Session.new(362)
  play(edit session, "mark a6 c6; cut; yes; next; box e4")
  var spared = copy session
  play(edit session, "mark d2")
  expect session.respond("cut") == """
    Felling 1 tree pays $480: D2
    WARNING: this would isolate 1 den.
      Juno's hollow at C8: would starve this year
    Cut? (yes/no)
    """

  play(edit session, "yes")
  expect session.respond("next").contains("C8 Juno      stranded for a second year, and STARVED.")
  play(edit spared, "next")
  expect spared.respond("yes").contains("C8 Juno      a litter of")
}

test "a stranded family isn't named for a cut that makes no difference to it" {
  var session = Session.new(82)
  play(edit session, "mark d4; cut; yes; next; mark a1")
  expect session.respond("cut")
    == "Felling 1 tree pays $268: A1\nNo den would be isolated.\nCut? (yes/no)"
}

test "a den that's already stranded is named when a cut takes its way of escape" {
  var session = drawn_session("*10 ^20@ . ^10 ^10 *10\n.\n.\n.\n^32 ^32")
  play(edit session, "mark a1 a5 b5; cut; yes; next; box e1")
  var spared = copy session
  expect spared.respond("next").contains("but escaped to E1.")

  play(edit session, "mark d1")
  expect session.respond("cut").contains("  Pip's hollow at B1: would starve this year\n")
  play(edit session, "yes")
  expect session.respond("next").contains("STARVED")
}

test "a cut that drives an older family into a stranded one's refuge names them both" {
  var session = drawn_session("*10 ^30@ . . ^10 . . ^30@ *10\n. . . . *10\n.\n.\n.\n^32 ^32 ^32")
  play(edit session, "mark i1 a6 b6 c6; cut; yes; next; box e1")
  var spared = copy session
  expect spared.respond("next")
    .contains("H1 Moss      stranded since last year, but escaped to E1.")

  play(edit session, "mark a1")
  expect session.respond("cut") == """
    Felling 1 tree pays {dollars(session.game.quote())}: A1
    WARNING: this would isolate 2 dens.
      Pip's hollow at B1: no round trip to food
      Moss's hollow at H1: would starve this year
    Cut? (yes/no)
    """

  // A later cut isn't blamed for what this one did.
  play(edit session, "yes; mark e2")
  expect not session.respond("cut").contains("starve")
  play(edit session, "unmark all")
  expect session.respond("next").contains("H1 Moss      stranded for a second year, and STARVED.")
}

test "a cut that takes the way to every box site names the family" {
  var session = Session.new(71)
  play(edit session, "mark k9; cut; yes; next; mark n7")
  expect session.respond("cut") == """
    Felling 1 tree pays $77: N7
    WARNING: this would isolate 1 den.
      Fern's hollow at N9: could no longer escape to a new box
    Cut? (yes/no)
    """
}

test "a family that lost its food earlier in the year can lose its last box site too" {
  var session = Session.new(167)
  play(edit session, "mark j7 k5; cut; yes; mark m6")
  expect session.respond("cut") == """
    Felling 1 tree pays $540: M6
    WARNING: this would isolate 1 den.
      Juno's hollow at N5: could no longer escape to a new box
    Cut? (yes/no)
    """
}

test "a tree that a rescue needs is neither recommended nor sold, even before the box is up" {
  var session = Session.new(167)
  play(edit session, "mark j7 k5; cut; yes; next")
  expect session.respond("sell m6") == """
    WARNING: this would isolate 1 den.
      Juno's hollow at N5: could no longer escape to a new box
    Nothing was sold.
    To go ahead anyway, use mark and then cut.
    """

  cruise = session.respond("cruise")
  expect cruise.lines()[6].words().get(13) == "^31!"
  expect cruise.ends_with("Best safe trees: C7 $773, F5 $773, B9 $637, D3 $518, D7 $464")

  play(edit session, "sell c7; box b8")
  expect session.respond("sell m6").contains("at N5: would starve this year\nNothing was sold.")
  play(edit session, "sell f5")
  expect session.respond("next")
    .contains("N5 Juno      stranded since last year, but escaped to B8.")
}

test "a tree that a family's last chance of a litter needs is neither recommended nor sold" {
  var session = Session.new(1377)
  play(edit session, "sell k7 b7 g4; plant willow g4; next")
  play(edit session, "sell b4; plant spruce m5; box j6; next")
  play(edit session, "sell b9; plant aspen m7; box j9; next")
  expect session.respond("sell e5") == """
    WARNING: this would isolate 1 den.
      Juno's hollow at B1: would die out this year
    Nothing was sold.
    To go ahead anyway, use mark and then cut.
    """

  cruise = session.respond("cruise")
  expect cruise.lines()[5].words().get(5) == "^32!"
  expect cruise.ends_with("Best safe trees: B3 $786, G2 $786, K1 $786, L7 $786, M1 $786")

  // Fern isn't named, since she dies out either way.
  play(edit session, "mark e5")
  expect session.respond("cut") == """
    Felling 1 tree pays $786: E5
    WARNING: this would isolate 1 den.
      Juno's hollow at B1: would die out this year
    Cut? (yes/no)
    """

  play(edit session, "yes")
  survey = session.respond("next")
  expect survey.contains("Juno      DIED OUT, with no heirs: STRANDED from all mates by cutting.")
  expect survey.contains("Fern      DIED OUT, with no heirs: too few willows.")
}
