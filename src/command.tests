import ./drawings { at }

test "case, commas and extra spaces don't matter" {
  expect parse("  ROUTE c4,H2 ") == :route(at("C4"), at("H2"))
}

test "a line that can't be read gets advice" {
  expect parse("look") fails Misread { advice: "Try it like this: look C4" }
  expect parse("look z9") fails Misread { advice: "\"z9\" isn't a plot from A1 to N9." }
  expect parse("plant c4 d5") fails Misread {
    advice: "Name a species first: spruce, aspen or willow.",
  }

  expect parse("fly") fails Misread { advice: "\"fly\" isn't a command. Type help for the list." }
}

test "a command that takes no more words says so" {
  verb = each("help", "?", "rules", "quit", "yes", "y", "no", "n")
  expect parse("{verb} please") fails Misread {
    advice: "\"{verb}\" only works on a line by itself.",
  }
}

test "control characters aren't echoed" {
  expect parse("\u{1b}[2J") fails Misread {
    advice: "\"\u{fffd}[2j\" isn't a command. Type help for the list.",
  }
}

test "only yes and y read as a yes" {
  expect parse(each("yes", "y", "YES", " Y ", "yes,")) == :yes
  expect parse(each("ye", "yep", "yess", "yes no", "no yes", "y n", "ok", "", ",")) fails Misread {
    ..,
  }
}
