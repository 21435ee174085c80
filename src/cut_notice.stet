// What the player is told before a cut is confirmed.
import ./cutting { isolated_dens, loses }
import ./game { Game }
import ./plot { Plot }
import ./prose { dollars, paragraph, plot_list }
import ./views { den_title }

pub fn question(game: Game) -> Text {
  trees = game.marked.size.with_noun("tree")
  offer = "Felling {trees} pays {dollars(game.quote())}: {plot_list(game.marked.keys().sorted())}"
  "{paragraph("", offer)}\n{warnings(game).join("\n")}\nCut? (yes/no)"
}

fn warnings(game: Game) -> List<Text> {
  dens = isolated_dens(game.wood, game.marked)
  if dens.is_empty() { return ["No den would be isolated."] }

  var lines: List<Text> = ["WARNING: this would isolate {dens.size.with_noun("den")}."]
  for den in dens {
    lines.push("  {den_title(game.wood, den)}: {harm(game, den)}")
  }

  lines
}

fn harm(game: Game, den: Plot) -> Str {
  if game.marked.has(den) { return "felled with its tree" }
  after = game.wood.without(game.marked)
  match (loses(game.wood, after, den, :food), loses(game.wood, after, den, :mate)) {
    (true, true) => "no round trip to food or to a mate"
    (true, false) => "no round trip to food"
    (false, true) => "no round trip to a mate"
    (false, false) => panic("an isolated den has lost something")
  }
}
