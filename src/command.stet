// Reads the lines that the player types.
import printf
import ./forecast { YearCount, usual_year_count }
import ./plot { Plot }
import ./tree { Species }

pub type Command =
  | map
  | dens
  | look(Plot)
  | reach(Plot)
  | route(from: Plot, to: Plot)
  | mark(List<Plot>)
  | unmark(List<Plot>)
  | unmark_all
  | cut
  | sell(List<Plot>)
  | outlook(YearCount)
  | cruise
  | yes
  | no
  | plant(Species, List<Plot>)
  | box(Plot)
  | next
  | rules
  | help
  | quit

pub data Misread { advice: Text }

pub const help = """
  map                 draw the woodlot
  dens                list each den's food and mates
  look C4             describe a tree, and the glides to and from it
  reach C4            map where a squirrel can get to from there, and back
  route C4 H2         show the glides there and the glides back
  mark C4 D5          mark trees for felling
  unmark C4 D5        take marks off, or all of them with "unmark all"
  cut                 see what the marked trees pay and isolate, then confirm
  sell C4 D5          fell those trees and take the pay, in one line
  outlook 5           see the coming years, with the marked trees felled
  cruise              map which trees are safe to mark next
  plant aspen C4 D5   plant seedlings of spruce, aspen or willow
  box C4              hang a nest box
  next                end the year, and read the survey
  rules, help, quit
  """

// Case doesn't matter, and commas count as spaces.
pub fn parse(line: Str) -> Command {
  claim (succeeds and result == :yes) == is_yes(line)
  claim if succeeds { (result is :sell(_)) == is_sale(line) }

  plain = line.lower_ascii().replace(",", " ")
  words = plain.words().list()
  match words {
    ["map"] => :map
    ["dens"] => :dens
    ["look", name] => :look(parse_plot(name))
    ["reach", name] => :reach(parse_plot(name))
    ["route", from, to] => :route(parse_plot(from), parse_plot(to))
    ["mark", _, ..] => :mark(parse_plots(words[1..]))
    ["unmark", "all"] => :unmark_all
    ["unmark", _, ..] => :unmark(parse_plots(words[1..]))
    ["cut"] => :cut
    ["sell", _, ..] => :sell(parse_plots(words[1..]))
    ["outlook"] => :outlook(usual_year_count)
    ["outlook", digits] =>
      :outlook(parse_year_count(digits) else fail Misread { advice: advice_for("outlook") })
    ["cruise"] => :cruise
    ["yes" | "y"] => :yes
    ["no" | "n"] => :no
    ["plant", species, _, ..] => :plant(parse_species(species), parse_plots(words[2..]))
    ["box", name] => :box(parse_plot(name))
    ["next"] => :next
    ["rules"] => :rules
    ["help" | "?"] => :help
    ["quit"] => :quit
    [verb, ..] => fail Misread { advice: advice_for(verb) }
    [] => fail Misread { advice: "Type help for the commands." }
  }
}

// The line's only word is yes or y.
pub spec fn is_yes(line: Str) -> Bool {
  words = line.lower_ascii().replace(",", " ").word_list()
  words.size == 1 and (words[0] == "yes" or words[0] == "y")
}

// The line's first word is sell.
pub spec fn is_sale(line: Str) -> Bool {
  words = line.lower_ascii().replace(",", " ").word_list()
  words.size > 0 and words[0] == "sell"
}

fn parse_year_count(digits: Str) -> YearCount? { YearCount.of(try digits.parse_digits(10)) }

fn parse_species(name: Str) -> Species {
  Species.from_name(name)
    else fail Misread { advice: "Name a species first: spruce, aspen or willow." }
}

fn parse_plots(names: [Str]) -> List<Plot> { names.map(name => parse_plot(name)) }

fn parse_plot(name: Str) -> Plot {
  Plot.parse(name) else fail Misread { advice: "{quoted(name)} isn't a plot from A1 to N9." }
}

// If the verb is a command, then the words after it were wrong, so this says how it's used.
fn advice_for(verb: Str) -> Text {
  if verb is "yes" | "y" | "no" | "n" | "rules" | "help" | "?" | "quit" {
    return "{quoted(verb)} only works on a line by itself."
  }

  if help.lines().first_where(line => line.words().first() == verb) is some(line) {
    return "Try it like this: {line.cut_text("  ").0}"
  }

  "{quoted(verb)} isn't a command. Type help for the list."
}

fn quoted(word: Str) -> Text { "\"{printf.replace_control_chars(word.first_bytes(20))}\"" }
