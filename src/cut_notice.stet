// What the player is told before a cut is confirmed.
import ./cutting { cut_off_dens, is_cut_off, loses }
import ./game { Game }
import ./habitat { is_met, sources }
import ./peril { Peril, lists_perils, peril_at, perils }
import ./plot { Plot }
import ./prose { dollars, paragraph, plot_list }
import ./views { den_title }

pub fn question(game: Game) -> Text {
  claim every den: Plot {
    if is_isolated(game, den) { result.contains(warning_for(game, den)) }
  }

  in_peril = perils(game)
  dens = isolated_dens(game, in_peril)
  lines = warnings(game, dens, in_peril) + lesser_losses(game, dens)
  "{offer(game)}\n{lines.join("\n")}\nCut? (yes/no)"
}

pub fn offer(game: Game) -> Text {
  trees = game.marked.size.with_noun("tree")
  plots = plot_list(game.marked.keys().sorted())
  paragraph("", "Felling {trees} pays {dollars(game.quote())}: {plots}")
}

// Returns the question's warning by itself, or none if the cut would isolate no den.
pub fn warning(game: Game) -> Text? {
  claim (result is none) == isolates_no_den(game)
  claim every den: Plot {
    if is_isolated(game, den) {
      result is some(text) and text.contains(warning_for(game, den))
    }
  }

  in_peril = perils(game)
  dens = isolated_dens(game, in_peril)
  if dens.is_empty() { none } else { warnings(game, dens, in_peril).join("\n") }
}

// Returns the question's words for each den that the cut would isolate.
pub fn harms(game: Game) -> Map<Plot, Text> {
  claim lists_harms(game, result)

  in_peril = perils(game)
  Map.of(isolated_dens(game, in_peril), den => (den, harm(game, den, in_peril.get(den))))
}

fn isolated_dens(game: Game, in_peril: Map<Plot, Peril>) -> List<Plot> {
  proved require lists_perils(game, in_peril)
  claim every den: Plot { result.has(den) == is_isolated(game, den) }

  cut_off = cut_off_dens(game.wood, game.marked)
  game.wood.dens().filter(den => cut_off.has(den) or in_peril.has(den))
}

pub proof fn no_marks_isolate_no_den(game: Game) {
  require game.marked.is_empty()
  claim isolates_no_den(game)
}

pub proof fn harms_show_new_warnings(
  before: Game,
  known: Map<Plot, Text>,
  after: Game,
  found: Map<Plot, Text>,
) {
  require lists_harms(before, known), lists_harms(after, found)
  claim has_new_warning(before, after) == found.any((den, words) => known.get(den) != words)
}

pub spec fn lists_harms(game: Game, listed: Map<Plot, Text>) -> Bool {
  every den: Plot {
    listed.has(den) == is_isolated(game, den)
      and (not listed.has(den) or listed[den] == harm_to(game, den))
  }
}

pub spec fn isolates_no_den(game: Game) -> Bool {
  every den: Plot { not is_isolated(game, den) }
}

// The question for `after` has a line for an isolated den that the one for `before` lacks.
pub spec fn has_new_warning(before: Game, after: Game) -> Bool {
  any den: Plot {
    is_isolated(after, den)
      and (not is_isolated(before, den) or harm_to(before, den) != harm_to(after, den))
  }
}

spec fn is_isolated(game: Game, den: Plot) -> Bool {
  is_cut_off(game.wood, game.marked, den) or peril_at(game, den) is not none
}

// Where the den is, and what it would lose.
pub spec fn warning_for(game: Game, den: Plot) -> [u8] { " at {den}: " + harm_to(game, den) }

spec fn harm_to(game: Game, den: Plot) -> [u8] {
  opaque
  peril = peril_at(game, den) else return loss_of(game, den)
  if not is_cut_off(game.wood, game.marked, den) { return words_for(peril) }
  loss_of(game, den) + ", and " + words_for(peril)
}

spec fn words_for(peril: Peril) -> [u8] {
  match peril {
    :starving => "would starve this year"
    :dying_out => "would die out this year"
    :trapped => "could no longer escape to a new box"
  }
}

spec fn loss_of(game: Game, den: Plot) -> [u8] {
  after = game.wood.without(game.marked)
  keeps_food = is_met(after, den, :food) or not is_met(game.wood, den, :food)
  keeps_mate = is_met(after, den, :mate) or not is_met(game.wood, den, :mate)
  if not after.trees.has(den) { return "felled with its tree" }
  if keeps_mate { return "no round trip to food" }
  if keeps_food { "no round trip to a mate" } else { "no round trip to food or to a mate" }
}

fn warnings(game: Game, dens: [Plot], in_peril: Map<Plot, Peril>) -> List<Text> {
  proved require lists_perils(game, in_peril)
  proved require every den in dens { is_isolated(game, den) }

  // Below the heading there's a line for each den, and no other line.
  claim result.size == 1 + dens.size
  claim every i, den in dens { result[1 + i].ends_with(warning_for(game, den)) }
  claim (result[0] == "No den would be isolated.") == dens.is_empty()

  if dens.is_empty() { return ["No den would be isolated."] }

  var lines: List<Text> = ["WARNING: this would isolate {dens.size.with_noun("den")}."]
  for den in dens {
    lines.push("  {den_title(game.wood, den)}: {harm(game, den, in_peril.get(den))}")
  }

  lines
}

fn harm(game: Game, den: Plot, peril: Peril?) -> Text {
  proved require is_isolated(game, den) and peril == peril_at(game, den)
  claim result == harm_to(game, den)

  match (loss(game, den), peril) {
    (some(lost), some(danger)) => "{lost}, and {danger.words}"
    (some(lost), none) => lost
    (none, some(danger)) => danger.words
    (none, none) => panic("an isolated den has lost something")
  }
}

// Returns what the den would lose in the wood as it stands.
fn loss(game: Game, den: Plot) -> Str? {
  proved require game.wood.has_den(den)
  claim (result is not none) == is_cut_off(game.wood, game.marked, den)
  claim if result is some(lost) { lost == loss_of(game, den) }

  if game.marked.has(den) { return "felled with its tree" }
  after = game.wood.without(game.marked)
  match (loses(game.wood, after, den, :food), loses(game.wood, after, den, :mate)) {
    (true, true) => "no round trip to food or to a mate"
    (true, false) => "no round trip to food"
    (false, true) => "no round trip to a mate"
    (false, false) => none
  }
}

// A cut can cost litters without isolating anyone, as when it splits the colony in two.
fn lesser_losses(game: Game, isolated: [Plot]) -> List<Text> {
  after = game.wood.without(game.marked)
  lines = game.wood.homes().filter(den => not isolated.has(den)).filter_map(den => {
    willows = (sources(game.wood, den, :food).size, sources(after, den, :food).size)
    mates = (sources(game.wood, den, :mate).size, sources(after, den, :mate).size)
    if willows.0 == willows.1 and mates.0 == mates.1 { return none }
    kept =
      "{willows.1} of {willows.0.with_noun("willow")}, {mates.1} of {mates.0.with_noun("mate")}"
    "  {den_title(game.wood, den)}: keeps {kept}"
  })

  if lines.is_empty() { [] } else { ["Some families would have less within reach."] + lines }
}
