// Helpers that let a test draw the wood that it needs.
import random
import ./game { Game }
import ./plot { Plot }
import ./session { Session }
import ./tree { Den, Family, Height, Species, Tree }
import ./wood { Wood }

pub fn at(name: Str) -> Plot { Plot.parse(name) else panic("{name} isn't a plot") }

pub fn plots(names: Str) -> List<Plot> { names.words().map(name => at(name)) }

// Reads a line for each row and a word for each plot, starting at A1. A word is . for bare ground,
// ~ for the brook, or a species' symbol and a height, as in ^30. After that, @ is a
// family's den and o is an empty one. The families are numbered as they're read.
pub fn drawn(drawing: Str) -> Wood {
  var wood = Wood {}
  for row, line in drawing.lines() {
    for column, word in line.words().list() {
      plot = Plot { column, row }
      if word == "~" {
        wood.brook.add(plot)
      } else if word != "." {
        wood.trees[plot] =
          drawn_tree(word, wood.trees.count((_, tree) => tree.family() is not none))
      }
    }
  }

  wood
}

pub fn drawn_game(drawing: Str) -> Game { Game.in_wood(drawn(drawing), random.new(1)) }

pub fn drawn_session(drawing: Str) -> Session { Session.in_game(drawn_game(drawing)) }

fn drawn_tree(word: Str, families_so_far: Size) -> Tree {
  species = Species.all.first_where(each => each.symbol == Char(word[0])) else panic("no species")
  height = Height(word[1..].trim_suffix("@").trim_suffix("o").to_int() else panic("no height"))
  den: Den? = match word[word.size - 1] {
    '@' => Den { kind: :hollow, family: Family { number: families_so_far } }
    'o' => Den { kind: :box }
    else => none
  }

  Tree { species, height, den }
}
