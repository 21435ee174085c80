// Helpers that let a test draw the wood that it needs.
import ./plot { Plot }
import ./tree { Height, Species, Tree }
import ./wood { Wood }

pub fn at(name: Str) -> Plot { Plot.parse(name) else panic("{name} isn't a plot") }

// Reads a line for each row and a word for each plot, starting at A1. A word is . for bare ground,
// ~ for the brook, or a species' symbol and a height, as in ^30.
pub fn drawn(drawing: Str) -> Wood {
  var wood = Wood {}
  for row, line in drawing.lines() {
    for column, word in line.words().list() {
      plot = Plot { column, row }
      if word == "~" {
        wood.brook.add(plot)
      } else if word != "." {
        wood.trees[plot] = drawn_tree(word)
      }
    }
  }

  wood
}

fn drawn_tree(word: Str) -> Tree {
  species = Species.all.first_where(each => each.symbol == Char(word[0])) else panic("no species")
  Tree { species, height: Height(word[1..].to_int() else panic("no height")) }
}
