// How a forecast reads.
import ./family_news { Event, Hardship }
import ./forecast { QuietYear, Totals, YearCount }
import ./game { Game }
import ./survey { family_heading }

pub fn outlook(game: Game, count: YearCount) -> Text {
  with_cut = game.forecast_with_cut(count)
  title = "Outlook, with no windfall or new hollows"
  years = with_cut.years.map(year => year_section(year)).join("\n")
  if game.marked.is_empty() { return "{title}:\n{years}" }
  """
    {title}, and {game.marked.size.with_noun("marked tree")} felled:
    {years}
    With the cut: {summary(with_cut.totals())}.
    Without the cut: {summary(game.prospect().forecast(count).totals())}.
    """
}

fn summary(totals: Totals) -> Text {
  "{totals.litters.with_noun("litter")}, {totals.thriving} thriving"
}

fn year_section(year: QuietYear) -> Text {
  litters = year.litters().with_noun("litter")
  willows = year.spare_willows().with_noun("spare willow")
  var text = "Year {year.number}: {litters}, {willows}, {year.thriving()} thriving."
  for item in year.news {
    if describe(item.event) is some(words) { text.add("\n{family_heading(item)}{words}") }
  }

  text
}

// A litter has no line, since it's counted in the year's.
fn describe(event: Event) -> Text? {
  match event {
    :stranded(_, _) => "stranded"
    :escaped(_, to) => "escapes to {to}"
    :starved => "STARVES"
    :litter => none
    :no_litter(hardship, _) => "no litter: {explain(hardship)}"
    :died_out(hardship) => "DIES OUT: {explain(hardship)}"
    :settled(_) => "a new family"
  }
}

fn explain(hardship: Hardship) -> Text {
  match hardship {
    :no_mate(_) => "no mate"
    :too_few_willows(short) => "{short.with_noun("willow")} short"
  }
}
