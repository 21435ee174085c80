import ./drawings { at }
import ./prose { plot_list }

test "case, commas and extra spaces don't matter" {
  expect parse("  ROUTE c4,H2 ") == :route(at("C4"), at("H2"))
}

test "a line that can't be read gets advice" {
  expect parse("look") fails Misread { advice: "Try it like this: look C4" }
  expect parse("cruise c4") fails Misread { advice: "Try it like this: cruise" }
  expect parse("look z9") fails Misread { advice: "\"z9\" isn't a plot from A1 to N9." }
  expect parse("plant c4 d5") fails Misread {
    advice: "Name a species first: spruce, aspen or willow.",
  }

  expect parse("fly") fails Misread { advice: "\"fly\" isn't a command. Type help for the list." }
}

test "a command that takes no more words says so" {
  verb = each("help", "?", "rules", "quit", "yes", "y", "no", "n")
  expect parse("{verb} please") fails Misread {
    advice: "\"{verb}\" only works on a line by itself.",
  }
}

test "an outlook is for 1 to 20 years, and 5 unless it says" {
  expect ["outlook", "OUTLOOK, 1", "outlook 20", "outlook 07"].map(line => parse(line))
    == [:outlook(5), :outlook(1), :outlook(20), :outlook(7)]
  wrong = each("0", "21", "-1", "+5", "2.0", "c4", "2 3", "99999999999999999999")
  expect parse("outlook {wrong}") fails Misread { advice: "Try it like this: outlook 5" }
}

test "control characters aren't echoed" {
  expect parse("\u{1b}[2J") fails Misread {
    advice: "\"\u{fffd}[2j\" isn't a command. Type help for the list.",
  }
}

test "only yes and y read as a yes" {
  expect parse(each("yes", "y", "YES", " Y ", "yes,")) == :yes
  expect parse(each("ye", "yep", "yess", "yes no", "no yes", "y n", "ok", "", ",")) fails Misread {
    ..,
  }
}

fn typed(command: Command) -> Text {
  match command {
    :look(plot) => "look {plot}"
    :reach(plot) => "reach {plot}"
    :route(from, to) => "route {from} {to}"
    :mark(plots) => "mark {plot_list(plots)}"
    :unmark(plots) => "unmark {plot_list(plots)}"
    :unmark_all => "unmark all"
    :sell(plots) => "sell {plot_list(plots)}"
    :plant(species, plots) => "plant {species.name} {plot_list(plots)}"
    :outlook(count) => "outlook {count}"
    :box(plot) => "box {plot}"
    :map | :dens | :cut | :cruise | :yes | :no | :next | :rules | :help | :quit =>
      "{command}".trim_prefix(":")
  }
}

test "every command reads back, and is never denied for the words that follow it" (
  command: Command,
  extra: Text,
) {
  is_empty = command is :mark([]) | :unmark([]) | :sell([]) | :plant(_, [])
  expect is_empty or parse(typed(command)) == command
  _ = parse("{typed(command)} {extra}") catch misread {
    expect not misread.advice.contains("isn't a command")
  }
}

test "the help lists sell and the commands for planning after cut" {
  expect help.lines()[7..11] == [
    "cut                 see what the marked trees pay and isolate, then confirm",
    "sell C4 D5          fell those trees and take the pay, in one line",
    "outlook 5           see the coming years, with the marked trees felled",
    "cruise              map which trees are safe to mark next",
  ]
}
