// The annual survey, and how it reads.
import ./family_news { Cause, Hardship, News, count_litters }
import ./plot { Plot }
import ./prose { dollars, paragraph, plot_list }
import ./weather { Weather }

const name_width = 15

// One year's money, in dollars.
pub data Accounts {
  opening_cash: Int,
  timber: Int = 0,
  salvage: Int = 0,
  supplies: Int = 0,
  living: Int = 0,
}

pub fn Accounts.cash(self) -> Int { @opening_cash + @timber + @salvage - @supplies - @living }

// What has come in less what has gone out, in exact arithmetic.
pub spec fn Accounts.balance(self) -> Int {
  (@opening_cash + @timber + @salvage) - (@supplies + @living)
}

pub data Survey {
  year: Int,
  accounts: Accounts,
  weather: Weather,
  blown_down: List<Plot>,
  dens_blown_down: List<Plot>,
  new_hollows: List<Plot>,
  news: List<News>,
  litter_sizes: Map<Plot, Size>,
  family_count: Size,
}

pub fn Survey.kits(self) -> Int { @litter_sizes.values().sum() }

// A year is quiet if no tree blew down and no hollow was dug. Forecasts and perils suppose one.
pub fn Survey.was_quiet(self) -> Bool { @blown_down.is_empty() and @new_hollows.is_empty() }

pub fn Survey.report(self) -> Text {
  ["=== Survey of year {@year} ===", @money_section(), @wood_section(), @squirrel_section()].join(
    "\n"
  )
}

fn Survey.money_section(self) -> Text {
  books = @accounts
  """
    Income:   {dollars(books.timber)} from timber, {dollars(books.salvage)} from windfall
    Costs:    {dollars(books.living)} to live, {dollars(books.supplies)} on seedlings and boxes
    Savings:  {dollars(books.cash())}, from {dollars(books.opening_cash)} a year ago
    """
}

fn Survey.wood_section(self) -> Text {
  var text = "{@weather.title}. Blown down: {plot_list(@blown_down)}."
  for den in @dens_blown_down { text.add("\nThe empty den at {den} fell with its tree.") }
  for den in @new_hollows { text.add("\nWoodpeckers have left a new hollow at {den}.") }
  paragraph("Wood:     ", text)
}

fn Survey.squirrel_section(self) -> Text {
  litters = count_litters(@news).with_noun("litter")
  families = @family_count.with_noun("family", "families")
  var text = "Wildlife: {litters}, {@kits().with_noun("kit")}. The wood now has {families}."
  for item in @news {
    text.add("\n{paragraph(family_heading(item), @describe(item))}")
  }

  text
}

pub fn family_heading(item: News) -> Text {
  "  {item.den} {item.family.name()} ".pad_end(name_width)
}

fn Survey.describe(self, item: News) -> Text {
  match item.event {
    :stranded(cause, 1) =>
      "{stranding(cause)} Even with food, they'll DIE OUT next year without a litter."
    :stranded(cause, _) => stranding(cause)
    :escaped(some(cause), to) => "stranded by {cause.name}, but escaped to {to}."
    :escaped(none, to) => "stranded since last year, but escaped to {to}."
    :starved => "stranded for a second year, and STARVED."
    :litter => "a litter of {@litter_sizes[item.den]}."
    :no_litter(hardship, 1) =>
      "no litter: {explain(hardship)}. They'll DIE OUT next year without one."
    :no_litter(hardship, years_left) =>
      "no litter: {explain(hardship)}. They can wait {years_left} more years."
    :died_out(hardship) => "DIED OUT, with no heirs: {explain(hardship)}."
    :settled(parent) => "a new family, from {parent.name()}'s litter."
  }
}

fn stranding(cause: Cause) -> Text {
  "STRANDED by {cause.name}, with no round trip to food. "
    + "They'll starve next year without one, or a den with food to escape to."
}

fn explain(hardship: Hardship) -> Text {
  match hardship {
    :no_mate(some(cause)) => "STRANDED from all mates by {cause.name}"
    :no_mate(none) => "no round trip to a mate"
    :too_few_willows(_) => "too few willows"
  }
}
