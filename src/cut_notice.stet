// What the player is told before a cut is confirmed.
import ./cutting { isolated_dens, loses }
import ./game { Game }
import ./habitat { sources }
import ./plot { Plot }
import ./prose { dollars, paragraph, plot_list }
import ./views { den_title }

pub fn question(game: Game) -> Text {
  trees = game.marked.size.with_noun("tree")
  offer = "Felling {trees} pays {dollars(game.quote())}: {plot_list(game.marked.keys().sorted())}"
  dens = isolated_dens(game.wood, game.marked)
  lines = warnings(game, dens) + lesser_losses(game, dens)
  "{paragraph("", offer)}\n{lines.join("\n")}\nCut? (yes/no)"
}

fn warnings(game: Game, dens: [Plot]) -> List<Text> {
  if dens.is_empty() { return ["No den would be isolated."] }

  var lines: List<Text> = ["WARNING: this would isolate {dens.size.with_noun("den")}."]
  for den in dens {
    lines.push("  {den_title(game.wood, den)}: {harm(game, den)}")
  }

  lines
}

fn harm(game: Game, den: Plot) -> Str {
  if game.marked.has(den) { return "felled with its tree" }
  after = game.wood.without(game.marked)
  match (loses(game.wood, after, den, :food), loses(game.wood, after, den, :mate)) {
    (true, true) => "no round trip to food or to a mate"
    (true, false) => "no round trip to food"
    (false, true) => "no round trip to a mate"
    (false, false) => panic("an isolated den has lost something")
  }
}

// A cut can cost litters without isolating anyone, as when it splits the colony in two.
fn lesser_losses(game: Game, isolated: [Plot]) -> List<Text> {
  after = game.wood.without(game.marked)
  lines = game.wood.homes().filter(den => not isolated.has(den)).filter_map(den => {
    willows = (sources(game.wood, den, :food).size, sources(after, den, :food).size)
    mates = (sources(game.wood, den, :mate).size, sources(after, den, :mate).size)
    if willows.0 == willows.1 and mates.0 == mates.1 { return none }
    kept =
      "{willows.1} of {willows.0.with_noun("willow")}, {mates.1} of {mates.0.with_noun("mate")}"
    "  {den_title(game.wood, den)}: keeps {kept}"
  })

  if lines.is_empty() { [] } else { ["Some families would have less within reach."] + lines }
}
