// Checks the cruise against what a player would find by marking each tree in turn.
import random
import ./cruise { cruise }
import ./cut_notice { question }
import ./game { Game }
import ./outlook { outlook }
import ./plot { Plot }
import ./random_games { scene }

fn badge_at(drawing: Str, plot: Plot) -> Char {
  cell = drawing.lines()[plot.row + 1].words().list()[plot.column + 1]
  Char(cell[cell.size - 1])
}

fn warning_lines(game: Game) -> List<Text> {
  text = question(game)
  text.lines()
    .filter(line => line.contains(" at ") and not line.contains(": keeps "))
    .map(line => "{line}")
}

// Reads the litters in all, and those thriving at the end, from the plain outlook's years.
fn outlook_totals(game: Game) -> (Int, Int) {
  var litters = 0, thriving = 0
  for line in outlook(game, 5).lines() {
    ["Year", _, born, _, _, "spare", _, well, "thriving."] = line.words().list() else continue
    litters += born.to_int() else panic("{line}")
    thriving = well.to_int() else panic("{line}")
  }

  (litters, thriving)
}

table Finding    | badge: Char {
  family         | '@'
  marked         | 'x'
  another_den    | '!'
  other_words    | '!'
  fewer_litters  | '-'
  fewer_thriving | '-'
  harmless       | '+'
}

fn by_trial(game: Game, plot: Plot) -> Finding {
  var trial = copy game
  trial.mark(plot) catch _ { return :family }
  if trial.marked == game.marked { return :marked }

  (before, after) = (warning_lines(game), warning_lines(trial))
  if after.any(line => before.all(known => known.cut(':').0 != line.cut(':').0)) {
    return :another_den
  }

  if after.any(line => not before.has(line)) { return :other_words }

  (was, now) = (outlook_totals(game), outlook_totals(trial))
  if now.0 < was.0 { return :fewer_litters }
  if now.1 < was.1 { return :fewer_thriving }
  :harmless
}

fn audit_cruise(game: Game) -> List<Finding> {
  drawing = cruise(game)
  var findings = List<Finding>(), offers = List<(Int, Text)>()
  for plot in game.wood.trees.keys().sorted() {
    finding = by_trial(game, plot)
    expect badge_at(drawing, plot) == finding.badge
    findings.push(finding)
    pay = Int(game.wood.trees[plot].height).pow(3) * game.market / 5000
    if finding.badge == '+' { offers.push((pay, "{plot} ${pay}")) }
  }

  best = offers.sorted_by(offer => -offer.0).first_items(5).map(offer => offer.1).join(", ")
  expect drawing.ends_with("\nBest safe trees: {if best.is_empty() { "none" } else { best }}")
  findings
}

test "every sign is what marking the tree would show" {
  set_time_limit(120s)
  findings =
    List.filled_by(200, seed => audit_cruise(scene(u32(seed)).game)).flat_map(items => items)

  // The woods have to be varied enough for that to mean something.
  for finding in Finding.all { expect findings.has(finding) }
}

test "every sign is what marking the tree would show in any such wood" (seed: u32) {
  _ = audit_cruise(scene(seed).game)
}

test "marking trees that a fresh cruise shows as + or -, until none is left, isolates no den" {
  set_time_limit(120s)
  for seed in 0..48 {
    var game = scene(u32(seed)).game, rng = random.new(u32(seed))
    game.unmark_all()
    loop {
      drawing = cruise(game)
      allowed = game.wood.trees.keys().filter(plot => badge_at(drawing, plot) is '+' | '-')
      plot = rng.choice(allowed) else break
      game.mark(plot)
      expect question(game).contains("\nNo den would be isolated.\n")
    }
  }
}
