import ./drawings { at, drawn_session }
import ./playing { play }
import ./prose { plot_list }

test "the question names each den that the cut would isolate, and what it would lose" {
  var session = drawn_session("*10 Y20@ . ^20 . Y20@ . ^20o . . . . ^10o *10")
  expect session.respond("mark d1 h1 n1") == "3 trees marked, worth $340."
  expect session.respond("cut") == """
    Felling 3 trees pays $340: D1 H1 N1
    WARNING: this would isolate 4 dens.
      Pip's hollow at B1: no round trip to a mate
      Moss's hollow at F1: no round trip to food or to a mate
      the empty box at H1: felled with its tree
      the empty box at M1: no round trip to food
    Cut? (yes/no)
    """
}

test "the question mentions families that would lose some of their food" {
  var session = drawn_session("*10 Y20@ ^10 *10")
  play(edit session, "mark c1")
  expect session.respond("cut") == """
    Felling 1 tree pays $20: C1
    No den would be isolated.
    Some families would have less within reach.
      Pip's hollow at B1: keeps 1 of 2 willows, 0 of 0 mates
    Cut? (yes/no)
    """
}

test "a harmless cut is confirmed too" {
  var session = drawn_session("*10 Y20@ ^30")
  play(edit session, "mark c1")
  expect session.respond("map").contains("^30x")
  expect session.respond("cut")
    == "Felling 1 tree pays $540: C1\nNo den would be isolated.\nCut? (yes/no)"
  expect session.game.wood.trees.has(at("C1"))
  expect session.respond("yes") == "Timber! The mill pays $540, and you have $940."
  expect not session.game.wood.trees.has(at("C1"))
}

test "any answer but yes calls the cut off, and a later yes doesn't revive it" {
  var session = drawn_session("^30 ^30")
  play(edit session, "mark a1; cut")
  answer = each("no", "", "yes please", "mark b1", "sell b1", "map", "outlook", "cruise")
  expect session.respond(answer).starts_with("Nothing was cut, and the marks stay.")
  expect session.respond("yes") == "There's no question to answer."
  expect session.game.wood.trees.size == 2 and session.game.marked.has(at("A1"))
}

test "a refused mark doesn't stop the others" {
  var session = drawn_session("Y20@ ^10")
  expect session.respond("mark a1 b1")
    == "Not A1: a family lives in that tree, and the law protects it.\n1 tree marked, worth $20."
  expect session.respond("unmark all") == "No trees are marked."
  expect session.respond("cut") == "Mark some trees first, as in: mark C4 D5"
}

test "planting says what was refused, and what's left" {
  var session = drawn_session("~")
  expect session.respond("plant willow b1 c1 b2") == """
    Not C1: willows only take on the bank, next to the brook.
    Planted 2 willows. You have $340, and 1 seedling left this year.
    """
}

test "a new box comes with its prospects" {
  var session = drawn_session("^10 *10")
  expect session.respond("box a1")
    == "The box is up, and you have $320.\nthe empty box at A1\n  food:  B1\n  mates: none"
  expect session.respond("box a1") == "Not A1: there's a den less than 30 m away."
}

test "the list of dens counts food and mates only with a way there and back" {
  var session = drawn_session("*10 Y20@ . ^30@ . . ^10o *10")
  expect session.respond("dens") == """
    Pip's hollow at B1
      food:  A1
      mates: D1
    Moss's hollow at D1
      food:  A1
      mates: B1
    the empty box at G1
      food:  H1
      mates: none
    """
}

test "a year can't end while trees are marked" {
  var session = drawn_session("^30 Y20@ *10")
  play(edit session, "mark a1")
  expect session.respond("next") == "Some trees are still marked. Type cut, or unmark all."
  play(edit session, "cut; y")
  reply = session.respond("next")
  expect reply.starts_with("=== Survey of year 1 ===") and reply.contains("\nYear 2 of 20.")
  expect reply.contains("\nYou have $240,")
}

test "ending a year without a living takes a yes, and loses the game" {
  var session = drawn_session("Y20@ *10")
  expect session.respond("next").starts_with("You're $300 short of a living.")
  expect session.respond("no") == "The year goes on." and session.game.year == 1
  play(edit session, "next")
  expect session.respond("yes").contains("the woodlot is sold. You lose.")
  expect session.state == :over
}

test "the game is lost when the last family starves" {
  var session = drawn_session("Y20@ *10 ^32 ^32 ^32")
  play(edit session, "mark b1 c1 d1 e1; cut; yes")
  expect session.respond("next").contains("A1 Pip       STRANDED by cutting")
  expect session.respond("next").contains("The last flying squirrel has gone")
  expect session.state == :over
}

test "a family that's stranded in its last barren year is warned of dying out too" {
  var session = drawn_session("*10 ^30@ . . ^10 *10\n.\n.\n.\n^32 ^32 ^32 ^32 ^32 ^32")
  play(edit session, "mark a5 b5 c5 d5 e5 f5; cut; yes; next; next; next")

  play(edit session, "mark a1; cut; yes")
  warning = session.respond("next")
  expect warning.contains("B1 Pip       STRANDED by cutting")

  // A refuge saves it from starving, but it still has no mate.
  play(edit session, "box e1")
  expect session.respond("next").contains("E1 Pip       DIED OUT")
  expect warning.contains("DIE OUT")
}

test "a den that's already stranded is named when a cut takes its way of escape" {
  var session = drawn_session("*10 ^20@ . ^10 ^10 *10\n.\n.\n.\n^32 ^32")
  play(edit session, "mark a1 a5 b5; cut; yes; next; box e1")
  var spared = copy session
  expect spared.respond("next").contains("but escaped to E1.")

  play(edit session, "mark d1")
  expect session.respond("cut").contains("  Pip's hollow at B1: would starve this year\n")
  play(edit session, "yes")
  expect session.respond("next").contains("STARVED")
}

test "a cut that drives an older family into a stranded one's refuge names them both" {
  var session = drawn_session("*10 ^30@ . . ^10 . . ^30@ *10\n. . . . *10\n.\n.\n.\n^32 ^32 ^32")
  play(edit session, "mark i1 a6 b6 c6; cut; yes; next; box e1")
  var spared = copy session
  expect spared.respond("next")
    .contains("H1 Moss      stranded since last year, but escaped to E1.")

  play(edit session, "mark a1")
  expect session.respond("cut") == """
    Felling 1 tree pays {dollars(session.game.quote())}: A1
    WARNING: this would isolate 2 dens.
      Pip's hollow at B1: no round trip to food
      Moss's hollow at H1: would starve this year
    Cut? (yes/no)
    """

  // A later cut isn't blamed for what this one did.
  play(edit session, "yes; mark e2")
  expect not session.respond("cut").contains("starve")
  play(edit session, "unmark all")
  expect session.respond("next").contains("H1 Moss      stranded for a second year, and STARVED.")
}

test "a sale stops for an empty den too" {
  var session = drawn_session("^10o *10")
  (plot, loss) = each(("a1", "felled with its tree"), ("b1", "no round trip to food"))
  expect session.respond("sell {plot}").contains("the empty box at A1: {loss}\nNothing was sold.")
  expect session.game.wood.trees.size == 2
}

test "a sale stops if it would take a stranded family's way of escape" {
  var session = drawn_session("*10 ^20@ . ^10 ^10 *10\n.\n.\n.\n^32 ^32")
  play(edit session, "mark a1 a5 b5; cut; yes; next; box e1")
  expect session.respond("sell d1").contains("at B1: would starve this year\nNothing was sold.")
  expect session.respond("next").contains("but escaped to E1.")
}

test "a tree that would only take a line out of the cut's question is safe" {
  var session = drawn_session("*10 ^20@ . ^10 ^10 . . ^30@ *10\n. . . . *10\n.\n.\n.\n^32 ^32 ^32")
  play(edit session, "mark i1 a6 b6 c6; cut; yes; next; box e1; mark a1")

  expect session.respond("cut").contains("Moss's hollow at H1: would starve this year")
  expect session.respond("cruise").contains("1  *11x ^21@  .   ^12+ ^12!")

  // Without D1, Pip can't take the refuge that Moss needs.
  play(edit session, "mark d1")
  expect not session.respond("cut").contains("Moss")
}

test "planning changes neither the marks, the money nor the years that follow" {
  var planning = Session.new(each(3, 7, 71)), silent = copy planning
  while silent.state != :over {
    wood = copy silent.game.wood
    tallest = wood.trees.keys().sorted_by(plot => -wood.trees[plot].height).first_items(3)
    for line in ["mark {plot_list(tallest)}", "cut", "yes", "next", "yes"] {
      if silent.state == :playing { play(edit planning, "outlook; cruise; outlook 20") }

      if silent.state != :over { expect planning.respond(line) == silent.respond(line) }
    }
  }
}

test "the opening and the rules fit a terminal" {
  var session = Session.new(1)
  text = session.opening() + "\n" + session.respond("rules")
  expect text.lines().all(line => line.size < 80)
}

test "a rich forester's heading fits a terminal" {
  var session = drawn_session("^32 ^32 ^32 ^32 ^32\n".repeat(3))
  for row in 1..=3 {
    play(edit session, "mark a{row} b{row} c{row} d{row} e{row}")
  }

  play(edit session, "cut")
  expect session.respond("yes").ends_with("you have $10,225.")
  expect session.respond("map").lines().all(line => line.size < 80)
}

table Verb | text: Str {
  mark     | "mark"
  unmark   | "unmark"
  sell     | "sell"
  look     | "look"
  reach    | "reach"
  route    | "route E5"
  box      | "box"
  plant    | "plant willow"
}

type Input = at_plots(Verb, List<Plot>) | cut | yes | next | junk(Text)

fn Input.line(self) -> Text {
  match self {
    :at_plots(verb, plots) => "{verb.text} {plots.map(plot => "{plot}").join(" ")}"
    :cut | :yes | :next => @name
    :junk(text) => text
  }
}

fn check_reply(edit session: Session, typed: Str) {
  if session.state == :over { return }
  before = copy session
  reply = session.respond(typed)
  expect not reply.is_empty() and reply.lines().all(line => line.char_count() < 80)
  if session.game.year == before.game.year and before.state != :confirming_cut {
    felled = before.game.wood.trees.keys().filter(plot => not session.game.wood.trees.has(plot))
    expect felled.is_empty()
      or (command.parse(typed) is :sell(named) and Set.of(named) == Set.of(felled))
  }
}

test "whatever is typed, the reply fits a terminal, and only a yes, a sale or a year fells a tree" (
  seed: u8,
  inputs: List<Input>,
) {
  var session = Session.new(seed)
  for input in inputs { check_reply(edit session, input.line()) }
}

// A cruise is slow in a test's build, so this only plans once.
test "whatever came before, a plan fits a terminal too" (seed: u8, inputs: List<Input>) {
  set_time_limit(120s)
  var session = Session.new(seed)
  for input in inputs { check_reply(edit session, input.line()) }
  for plan in ["outlook 20", "cruise"] { check_reply(edit session, plan) }
}
