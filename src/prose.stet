// Small pieces of wording that several reports share.
import unicode/wrapping
import ./plot { Plot }

const line_width = 79

pub fn dollars(amount: Int) -> Text {
  "{if amount < 0 { "-" } else { "" }}${amount.abs().with_commas()}"
}

pub fn plot_list(plots: [Plot]) -> Text {
  if plots.is_empty() { "none" } else { plots.map(plot => "{plot}").join(" ") }
}

// Wraps the text to fit a terminal. The heading starts the first line, and the rest line up with
// the end of it.
pub fn paragraph(heading: Str, text: Str) -> Text {
  rows = wrapping.at_spaces(text, F64(line_width - heading.size), word => F64(word.size))
  heading + rows.join("\n" + " ".repeat(heading.size))
}

expect dollars(1200) == "$1,200" and dollars(-5) == "-$5"

test "a paragraph's later lines are indented under its first" {
  long = "x".repeat(70)
  expect paragraph("Note: ", "{long} ab cd") == "Note: {long} ab\n      cd"
}
