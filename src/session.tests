import ./cutting { Loss }
import ./drawings { at, drawn_session }
import ./peril { Peril }
import ./playing { play }
import ./prose { plot_list }

test "a harmless cut is confirmed too" {
  var session = drawn_session("*10 Y20@ ^30")
  play(edit session, "mark c1")
  expect session.respond("map").contains("^30x")
  expect session.respond("cut")
    == "Felling 1 tree pays $540: C1\nNo den would be isolated.\nCut? (yes/no)"
  expect session.game.wood.trees.has(at("C1"))
  expect session.respond("yes") == "Timber! The mill pays $540, and you have $940."
  expect not session.game.wood.trees.has(at("C1"))
}

test "any answer but yes calls the cut off, and a later yes doesn't revive it" {
  var session = drawn_session("^30 ^30")
  play(edit session, "mark a1; cut")
  answer = each("no", "", "yes please", "mark b1", "sell b1", "map", "outlook", "cruise")
  expect session.respond(answer).starts_with("Nothing was cut, and the marks stay.")
  expect session.respond("yes") == "There's no question to answer."
  expect session.game.wood.trees.size == 2 and session.game.marked.has(at("A1"))
}

test "a refused mark doesn't stop the others" {
  var session = drawn_session("Y20@ ^10")
  expect session.respond("mark a1 b1")
    == "Not A1: a family lives in that tree, and the law protects it.\n1 tree marked, worth $20."
  expect session.respond("unmark all") == "No trees are marked."
  expect session.respond("cut") == "Mark some trees first, as in: mark C4 D5"
}

test "planting says what was refused, and what's left" {
  var session = drawn_session("~")
  expect session.respond("plant willow b1 c1 b2") == """
    Not C1: willows only take on the bank, next to the brook.
    Planted 2 willows. You have $340, and 1 seedling left this year.
    """
}

test "a new box comes with its prospects" {
  var session = drawn_session("^10 *10")
  expect session.respond("box a1")
    == "The box is up, and you have $320.\nthe empty box at A1\n  food:  B1\n  mates: none"
  expect session.respond("box a1") == "Not A1: there's a den less than 30 m away."
}

test "each refused purchase or mark gets its reason, and costs nothing" {
  var session = Session.new(7)
  expect session.respond("plant willow a1 g1 h1 c1") == """
    Not A1: willows only take on the bank, next to the brook.
    Not H1: that's the brook.
    Not C1: a tree already stands there.
    Planted 1 willow. You have $370, and 2 seedlings left this year.
    """

  expect session.respond("plant aspen g1 a1 a2 a3") == """
    Not G1: a tree already stands there.
    Not A3: the nursery has no more seedlings until next year.
    Planted 2 aspens. You have $310, and 0 seedlings left this year.
    """

  expect session.respond("plant oak a3") == "Name a species first: spruce, aspen or willow."
  expect session.respond("box g5") == "Not G5: a box needs a spruce or an aspen of at least 10 m."
  expect session.respond("box d4") == "Not D4: there's a den less than 30 m away."
  expect session.respond("box g3") == "Not G3: there's no tree there."
  expect session.respond("box c1") == """
    The box is up, and you have $230.
    the empty box at C1
      food:  G2 G5 J3 J4 H9 K6 J8 K8 K9
      mates: C4 G6 L6 N2
    """

  expect session.respond("box c7") == """
    The box is up, and you have $150.
    the empty box at C7
      food:  G5 H9 G2 J8 J4 J3 K6 K8 K9
      mates: C4 G6 L6 N2
    """

  expect session.respond("box f2") == """
    The box is up, and you have $70.
    the empty box at F2
      food:  G2 G5 J3 J4 K6 H9 J8 K8 K9
      mates: C4 G6 L6 N2
    """

  expect session.respond("box g9") == "Not G9: you can't afford it."
  expect session.respond("box k9") == "Not K9: a box needs a spruce or an aspen of at least 10 m."
  expect session.respond("box k2") == "Not K2: you can't afford it."
  expect session.respond("mark c1 d4 c4") == """
    Not C4: a family lives in that tree, and the law protects it.
    2 trees marked, worth $1,310.
    """

  expect session.respond("unmark d4 b3") == """
    Not B3: it isn't marked.
    1 tree marked, worth $655.
    """

  expect session.respond("next") == "Some trees are still marked. Type cut, or unmark all."
  expect session.respond("unmark all") == "No trees are marked."
  expect session.respond("cut") == "Mark some trees first, as in: mark C4 D5"
  expect session.respond("no") == "There's no question to answer."
}

test "a year can't end while trees are marked" {
  var session = drawn_session("^30 Y20@ *10")
  play(edit session, "mark a1")
  expect session.respond("next") == "Some trees are still marked. Type cut, or unmark all."
  play(edit session, "cut; y")
  reply = session.respond("next")
  expect reply.starts_with("=== Survey of year 1 ===") and reply.contains("\nYear 2 of 20.")
  expect reply.contains("\nYou have $240,")
}

test "ending a year without a living takes a yes, and loses the game" {
  var session = drawn_session("Y20@ *10")
  expect session.respond("next").starts_with("You're $300 short of a living.")
  expect session.respond("no") == "The year goes on." and session.game.year == 1
  play(edit session, "next")
  expect session.respond("yes").contains("the woodlot is sold. You lose.")
  expect session.state == :over
}

test "a line that can't be read gets advice, and the game goes on until quit" {
  var session = Session.new(7)
  expect session.respond("yes please") == "\"yes\" only works on a line by itself."
  expect session.respond("fly") == "\"fly\" isn't a command. Type help for the list."
  expect session.respond("") == "Type help for the commands."
  expect session.respond("look") == "Try it like this: look C4"
  expect session.respond("look z9") == "\"z9\" isn't a plot from A1 to N9."
  expect session.state == :playing
  expect session.respond("quit") == "You leave the wood to the squirrels."
  expect session.state == :over
}

test "cuts that are called off make no difference to the years that follow" (plots: [Plot; 3]) {
  var asking = Session.new(71)
  play(edit asking, "mark k9; cut; yes; next; box k6")
  var silent = copy asking
  for plot in plots {
    play(edit asking, "mark n7 {plot}; cut; no; cut; unmark all")
    for line in ["next", "yes"] {
      if silent.state != :over { expect asking.respond(line) == silent.respond(line) }
    }
  }
}

test "planning changes neither the marks, the money nor the years that follow" {
  var planning = Session.new(each(3, 7, 71)), silent = copy planning
  while silent.state != :over {
    wood = copy silent.game.wood
    tallest = wood.trees.keys().sorted_by(plot => -wood.trees[plot].height).first_items(3)
    for line in ["mark {plot_list(tallest)}", "cut", "yes", "next", "yes"] {
      if silent.state == :playing { play(edit planning, "outlook; cruise; outlook 20") }

      if silent.state != :over { expect planning.respond(line) == silent.respond(line) }
    }
  }
}

test "the opening and the rules fit a terminal" {
  var session = Session.new(1)
  text = session.opening() + "\n" + session.respond("rules")
  expect text.lines().all(line => line.size < 80)
}

test "a rich forester's heading fits a terminal" {
  var session = drawn_session("^32 ^32 ^32 ^32 ^32\n".repeat(3))
  for row in 1..=3 {
    play(edit session, "mark a{row} b{row} c{row} d{row} e{row}")
  }

  play(edit session, "cut")
  expect session.respond("yes").ends_with("you have $10,225.")
  expect session.respond("map").lines().all(line => line.size < 80)
}

table Verb | text: Str {
  mark     | "mark"
  unmark   | "unmark"
  sell     | "sell"
  look     | "look"
  reach    | "reach"
  route    | "route E5"
  box      | "box"
  plant    | "plant willow"
}

type Input = at_plots(Verb, List<Plot>) | cut | yes | next | junk(Text)

fn Input.line(self) -> Text {
  match self {
    :at_plots(verb, plots) => "{verb.text} {plots.map(plot => "{plot}").join(" ")}"
    :cut | :yes | :next => @name
    :junk(text) => text
  }
}

// A den's line is never wrapped, and this kind alone may be too wide for a terminal.
fn gives_loss_and_peril(line: Str) -> Bool {
  (den, some(words)) = line.cut_text(": ") else return false
  den.starts_with("  ")
    and den.contains(" at ")
    and Loss.all.any(loss => Peril.all.any(peril => words == "{loss.words}, and {peril.words}"))
}

// The reply has to fit a terminal, but for such a line. And only a yes to the cut's question, a
// sale or a year's end may take a tree.
fn check_reply(edit session: Session, typed: Str) {
  if session.state == :over { return }
  before = copy session
  reply = session.respond(typed)
  expect not reply.is_empty()
  expect reply.lines().all(line => line.char_count() < 80 or gives_loss_and_peril(line))
  if session.game.year == before.game.year and before.state != :confirming_cut {
    felled = before.game.wood.trees.keys().filter(plot => not session.game.wood.trees.has(plot))
    expect felled.is_empty()
      or (command.parse(typed) is :sell(named) and Set.of(named) == Set.of(felled))
  }
}

test "a den's line that gives both a loss and a peril may be too wide for a terminal" {
  var session = Session.new(73)
  play(edit session, "mark i8 j8 k8; cut; yes; next; box i9; mark n6")
  var checked = copy session
  check_reply(edit checked, "cut")

  excused = session.respond("cut").lines().filter(line => gives_loss_and_peril(line))
  expect excused.map(line => line.size) == [87] and excused[0].starts_with("  Moss's hollow")
  expect not gives_loss_and_peril("  Fern's hollow at N9: could no longer escape to a new box")
}

test "any other line fits a terminal, and only a yes, a sale or a year fells a tree" (
  seed: u8,
  inputs: List<Input>,
) {
  var session = Session.new(seed)
  for input in inputs { check_reply(edit session, input.line()) }
}

// A cruise is slow in a test's build, so this only plans once.
test "a plan fits a terminal too, whatever came before" (seed: u8, inputs: List<Input>) {
  set_time_limit(120s)
  var session = Session.new(seed)
  for input in inputs { check_reply(edit session, input.line()) }
  for plan in ["outlook 20", "cruise"] { check_reply(edit session, plan) }
}
