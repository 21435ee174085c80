// Draws the wood from above, in plain ASCII that fits 80 columns.
import ./plot { Plot, column_count, column_letter, row_count }
import ./tree { Tree }
import ./wood { Wood }

const cell_width = 5

pub const legend = """
  ^ spruce  Y aspen  * willow (food), with heights in m.  Plots are 10 m apart.
  @ family  o empty den  x marked  ~ brook  , bank  . bare ground
  """

// `badge` gives the character that follows each tree's height.
pub fn draw(wood: Wood, badge: fn(Plot, Tree) -> Char) -> Text {
  var header = "   "
  for column in 0..column_count { header.add(" {column_letter(column)}".pad_end(cell_width)) }

  var lines: List<Text> = [header.trim_end()]
  for row in 0..row_count {
    var line = "{row + 1}  "
    for column in 0..column_count {
      line.add(cell(wood, Plot { column, row }, badge).pad_end(cell_width))
    }

    lines.push(line.trim_end())
  }

  lines.join("\n")
}

fn cell(wood: Wood, plot: Plot, badge: fn(Plot, Tree) -> Char) -> Text {
  if wood.trees.get(plot) is some(tree) {
    "{tree.species.symbol}{tree.height}{badge(plot, tree)}"
  } else if wood.brook.has(plot) {
    "~~~~"
  } else if wood.is_bank(plot) {
    " ,"
  } else {
    " ."
  }
}

pub fn den_badge(tree: Tree) -> Char {
  den = tree.den else return ' '
  if den.family is none { 'o' } else { '@' }
}
