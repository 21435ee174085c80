// Answers the player's questions about the wood, as a squirrel would find it.
import ./cutting { Market, price }
import ./habitat { sources }
import ./map
import ./plot { Plot }
import ./prose { dollars, paragraph, plot_list }
import ./routes { can_reach, find_route }
import ./weather { coming_wind_risk }
import ./wood { Wood }

// Names a den, as in "Pip's hollow at C4" or "the empty box at H2".
pub fn den_title(wood: Wood, plot: Plot) -> Text {
  claim result.ends_with(" at {plot}")

  den = wood.trees[plot].den else panic("only a den has a title")
  owner = if den.family is some(family) { "{family.name()}'s" } else { "the empty" }
  "{owner} {den.kind.name} at {plot}"
}

pub fn dens(wood: Wood) -> Text { wood.dens().map(den => den_summary(wood, den)).join("\n") }

pub fn den_summary(wood: Wood, den: Plot) -> Text {
  [
    "{den_title(wood, den)}",
    paragraph("  food:  ", plot_list(sources(wood, den, :food))),
    paragraph("  mates: ", plot_list(sources(wood, den, :mate))),
  ].join("\n")
}

pub fn look(wood: Wood, plot: Plot, market: Market) -> Text {
  tree = wood.trees.get(plot) else return "{plot} is {ground(wood, plot)}."
  others = wood.trees.keys().sorted()
  landings = others.filter(other => wood.can_glide(plot, other))
  launches = others.filter(other => wood.can_glide(other, plot))
  var lines: List<Text> = [
    "{plot}: {tree.species.name}, {tree.height} m, worth {dollars(price(tree.height, market))}.",
    "  windfall:    {coming_wind_risk(wood, plot)}% in a windy year",
    paragraph("  glides to:   ", plot_list(landings)),
    paragraph("  glides from: ", plot_list(launches)),
  ]

  if tree.den is not none { lines.push(den_summary(wood, plot)) }
  lines.join("\n")
}

fn ground(wood: Wood, plot: Plot) -> Str {
  if wood.brook.has(plot) {
    "the brook"
  } else if wood.is_bank(plot) {
    "bare ground on the bank"
  } else {
    "bare ground"
  }
}

pub fn reach(wood: Wood, start: Plot) -> Text {
  if not wood.trees.has(start) { return no_tree(start) }
  drawing = map.draw(wood, (plot, _) => {
    if plot == start { return '!' }
    reach_badge(can_reach(wood, start, plot), can_reach(wood, plot, start))
  })

  "{drawing}\n! start  = there and back  > there, but no way back  < back, but no way there"
}

table reach_badge(has_way_there: Bool, has_way_back: Bool) -> Char {
  true  | true  => '='
  true  | false => '>'
  false | true  => '<'
  false | false => ' '
}

pub fn route(wood: Wood, from: Plot, to: Plot) -> Text {
  for end in [from, to] {
    if not wood.trees.has(end) { return no_tree(end) }
  }

  "{paragraph("There: ", leg(wood, from, to))}\n{paragraph("Back:  ", leg(wood, to, from))}"
}

fn leg(wood: Wood, from: Plot, to: Plot) -> Text {
  stops = find_route(wood, from, to) else return "no way from {from} to {to}"
  var text = "{from}"
  for i in 1..stops.size {
    text.add(" -{stops[i - 1].distance(stops[i])}m-> {stops[i]}")
  }

  text
}

fn no_tree(plot: Plot) -> Text { "There's no tree at {plot}." }
