// What the player is told before a cut is confirmed.
import ./game { Game }
import ./habitat { sources }
import ./isolation {
  Isolation, isolated_dens, isolates_no_den, isolation_of, lists_isolated_dens, right_words,
}
import ./plot { Plot }
import ./prose { dollars, paragraph, plot_list }
import ./views { den_title }

pub fn question(game: Game) -> Text {
  claim every den: Plot {
    if isolation_of(game, den) is some(how) { result.contains(end_of_line(den, how)) }
  }

  isolated = isolated_dens(game)
  lines = isolation_lines(game, isolated) + lesser_loss_lines(game, isolated)
  prove every den, how in isolated { lines.join("\n").contains(end_of_line(den, how)) }
  "{offer(game)}\n{lines.join("\n")}\nCut? (yes/no)"
}

pub fn offer(game: Game) -> Text {
  trees = game.marked.size.with_noun("tree")
  plots = plot_list(game.marked.keys().sorted())
  paragraph("", "Felling {trees} pays {dollars(game.quote())}: {plots}")
}

// Returns the question's warning by itself, or none if the cut would isolate no den.
pub fn warning(game: Game) -> Text? {
  claim (result is none) == isolates_no_den(game)
  claim every den: Plot {
    if isolation_of(game, den) is some(how) {
      result is some(text) and text.contains(end_of_line(den, how))
    }
  }

  isolated = isolated_dens(game)
  if isolated.is_empty() { none } else { isolation_lines(game, isolated).join("\n") }
}

fn isolation_lines(game: Game, isolated: Map<Plot, Isolation>) -> List<Text> {
  proved require lists_isolated_dens(game, isolated)

  // Below the heading there's a line for each den, and no other line.
  claim result.size == 1 + isolated.size
  claim every i, den in isolated.keys() { result[1 + i].ends_with(end_of_line(den, isolated[den])) }
  claim (result[0] == "No den would be isolated.") == isolated.is_empty()

  if isolated.is_empty() { return ["No den would be isolated."] }

  // A den's line is never wrapped, though one with both a loss and a peril may be too wide.
  var lines: List<Text> = ["WARNING: this would isolate {isolated.size.with_noun("den")}."]
  for den in isolated.keys() {
    lines.push("  {den_title(game.wood, den)}: {isolated[den].words()}")
  }

  lines
}

// A cut can cost litters without isolating anyone, as when it splits the colony in two.
fn lesser_loss_lines(game: Game, isolated: Map<Plot, Isolation>) -> List<Text> {
  after = game.wood.without(game.marked)
  lines = game.wood.homes().filter(den => not isolated.has(den)).filter_map(den => {
    willows = (sources(game.wood, den, :food).size, sources(after, den, :food).size)
    mates = (sources(game.wood, den, :mate).size, sources(after, den, :mate).size)
    if willows.0 == willows.1 and mates.0 == mates.1 { return none }
    kept =
      "{willows.1} of {willows.0.with_noun("willow")}, {mates.1} of {mates.0.with_noun("mate")}"
    "  {den_title(game.wood, den)}: keeps {kept}"
  })

  if lines.is_empty() { [] } else { ["Some families would have less within reach."] + lines }
}

// An isolated den's line ends with where it is, and what the cut would do to it.
spec fn end_of_line(den: Plot, how: Isolation) -> [u8] { " at {den}: " + right_words(how) }
