// The annual survey, and how it reads.
import ./families { Event, News }
import ./plot { Plot }
import ./prose { dollars, paragraph, plot_list }
import ./weather { Weather }

// One year's money, in dollars.
pub data Accounts {
  opening_cash: Int,
  timber: Int = 0,
  salvage: Int = 0,
  supplies: Int = 0,
  living: Int = 0,
}

pub fn Accounts.cash(self) -> Int { @opening_cash + @timber + @salvage - @supplies - @living }

pub data Survey {
  year: Int,
  accounts: Accounts,
  weather: Weather,
  blown_down: List<Plot>,
  dens_blown_down: List<Plot>,
  new_hollows: List<Plot>,
  news: List<News>,
}

pub fn Survey.report(self) -> Text {
  var lines: List<Text> = ["=== Survey of year {@year} ===", @money_section(), @wood_section()]
  for item in @news {
    lines.push(paragraph("  {item.den} {item.family.name()}: ", describe(item.event)))
  }

  lines.join("\n")
}

fn Survey.money_section(self) -> Text {
  books = @accounts
  """
    Income:   {dollars(books.timber)} from timber, {dollars(books.salvage)} from windfall
    Costs:    {dollars(books.living)} to live, {dollars(books.supplies)} on seedlings and boxes
    Savings:  {dollars(books.cash())}, from {dollars(books.opening_cash)} a year ago
    """
}

fn Survey.wood_section(self) -> Text {
  var text = "{@weather.title}. Blown down: {plot_list(@blown_down)}."
  for den in @dens_blown_down { text.add("\nThe empty den at {den} fell with its tree.") }
  for den in @new_hollows { text.add("\nWoodpeckers have left a new hollow at {den}.") }
  paragraph("Wood:     ", text)
}

fn describe(event: Event) -> Text {
  match event {
    :stranded(cause) => "STRANDED by {cause.name}, with no round trip to food. They'll starve next year without one, or a den with food to escape to."
    :escaped(some(cause), to) => "stranded by {cause.name}, but escaped to {to}."
    :escaped(none, to) => "stranded since last year, but escaped to {to}."
    :starved => "stranded for a second year, and STARVED."
  }
}
