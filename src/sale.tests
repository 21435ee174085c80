// The sell command.
import ./drawings { drawn_session }
import ./playing { play }
import ./session { Session }

// Returns replies that show the wood, the marks, the books and the luck that's to come.
fn played_on(take session: Session) -> List<Text> {
  ["map", "unmark all", "next", "yes"].map(line => session.respond(line))
}

test "a sale prints just the quote and the pay, and leaves no question" {
  var session = Session.new(7)
  expect session.respond("sell c1")
    == "Felling 1 tree pays $655: C1\nTimber! The mill pays $655, and you have $1,055."
  expect session.respond("cruise").ends_with("trees: D4 $655, K2 $655, B3 $595, E6 $595, K3 $595")
  expect session.respond("sell d4")
    == "Felling 1 tree pays $655: D4\nTimber! The mill pays $655, and you have $1,710."
  expect session.respond("yes") == "There's no question to answer."
  expect session.respond("next").contains("Income:   $1,310 from timber, $0 from windfall")
}

test "a plot that's named twice is sold once" {
  var session = Session.new(7)
  expect session.respond("SELL D4, c1 d4")
    == "Felling 2 trees pays $1,310: C1 D4\nTimber! The mill pays $1,310, and you have $1,710."
}

test "a sale pays this year's price, even if that's nothing" {
  var session = Session.new(7)
  play(edit session, "sell d4 c1; next")
  expect session.respond("sell b3")
    == "Felling 1 tree pays $576: B3\nTimber! The mill pays $576, and you have $1,586."
  play(edit session, "plant spruce b3")
  expect session.respond("sell b3")
    == "Felling 1 tree pays $0: B3\nTimber! The mill pays $0, and you have $1,556."
  expect session.respond("next").contains("Savings:  $856, from $1,010 a year ago")
}

test "a refused plot stops the sale, and each is named once, in the order typed" {
  var session = Session.new(7)
  expect session.respond("sell c1 c4 a1 h1 c4") == """
    Not C4: a family lives in that tree, and the law protects it.
    Not A1: there's no tree there.
    Not H1: there's no tree there.
    Nothing was sold.
    """
  expect played_on(session) == played_on(Session.new(7))
  play(edit session, "sell c1")
  expect session.respond("sell c1") == "Not C1: there's no tree there.\nNothing was sold."
}

test "marks stop a sale before a refused plot or a den does, and they stay" {
  var session = Session.new(7)
  play(edit session, "mark k2")
  before = copy session
  expect session.respond("sell {each("c1", "k2", "c4", "m4")}")
    == "Some trees are still marked. Type cut, or unmark all."
  expect played_on(session) == played_on(before)
}

test "a sale that can't be read gets advice, with marks or without" {
  var session = Session.new(7)
  play(edit session, each("map", "mark k2"))
  expect session.respond("sell") == "Try it like this: sell C4 D5"
  expect session.respond("sell c1 z9") == "\"z9\" isn't a plot from A1 to N9."
  expect session.respond("sell all") == "\"all\" isn't a plot from A1 to N9."
}

test "a sale calls off the cut's question, and doesn't answer it" {
  var session = Session.new(7)
  play(edit session, "mark k2; cut")
  expect session.respond("sell k2") == """
    Nothing was cut, and the marks stay.
    Some trees are still marked. Type cut, or unmark all.
    """
  expect session.respond("yes") == "There's no question to answer."
  play(edit session, "unmark all")
  expect session.respond("sell c1").ends_with("you have $1,055.")
}

test "a sale calls off the question about ending the year" {
  var session = Session.new(7)
  play(edit session, "next")
  expect session.respond("sell j3 k3") == """
    The year goes on.
    Felling 2 trees pays $629: J3 K3
    Timber! The mill pays $629, and you have $1,029.
    """
  expect session.respond("yes") == "There's no question to answer."

  // That sale cost a litter, but isolated no den.
  expect session.respond("next").contains("G6 Juno      no litter: too few willows.")
}

test "a sale that would isolate dens names them, and changes nothing" {
  var session = Session.new(7)
  expect session.respond("sell k2 k3 l2 m4") == """
    WARNING: this would isolate 2 dens.
      Fern's hollow at L6: no round trip to a mate
      Pip's hollow at N2: no round trip to food or to a mate
    Nothing was sold.
    To go ahead anyway, use mark and then cut.
    """
  expect played_on(session) == played_on(Session.new(7))
  expect session.respond("sell m4 a1") == "Not A1: there's no tree there.\nNothing was sold."
}

test "a sale stops for an empty den too" {
  var session = drawn_session("^10o *10")
  (plot, loss) = each(("a1", "felled with its tree"), ("b1", "no round trip to food"))
  expect session.respond("sell {plot}").contains("the empty box at A1: {loss}\nNothing was sold.")
  expect session.game.wood.trees.size == 2
}

test "a sale stops if it would take a stranded family's way of escape" {
  var session = drawn_session("*10 ^20@ . ^10 ^10 *10\n.\n.\n.\n^32 ^32")
  play(edit session, "mark a1 a5 b5; cut; yes; next; box e1")
  expect session.respond("sell d1").contains("at B1: would starve this year\nNothing was sold.")
  expect session.respond("next").contains("but escaped to E1.")
}
