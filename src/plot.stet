// The woodlot is a grid of plots, each with room for one tree.

pub const column_count = 14
pub const row_count = 9
pub const spacing = 10  // Metres between the middles of two plots that share a side.

pub type Column = Int where 0 <= it < column_count
pub type Row = Int where 0 <= it < row_count

// Plots sort as their names do: A1, A2, … B1.
pub data Plot { column: Column, row: Row }

pub Plot is Ordered

pub Plot is Shown {
  fn text(self) -> Text { "{column_letter(@column)}{@row + 1}" }
}

pub fn column_letter(column: Column) -> Char { Char(u8('A') + u8(column)) }

// Reads a name such as C4 or c4.
pub fn Plot.parse(name: Str) -> Plot? {
  [letter, digit] = name.bytes else return none
  column = try Column.of(Int(letter.lower_ascii()) - Int('a'))
  row = try Row.of(Int(digit) - Int('1'))
  Plot { column, row }
}

pub fn all_plots() -> List<Plot> {
  List.filled_by(column_count * row_count, i => Plot { column: i / row_count, row: i % row_count })
}

// Returns the straight-line distance in metres, rounded up. Heights are whole metres, so a height
// covers this exactly when it covers the true distance.
pub fn Plot.distance(self, other: Plot) -> Size {
  claim result * result >= squared_distance(self, other)
  claim result == 0 or (result - 1) * (result - 1) < squared_distance(self, other)

  across = (@column - other.column) * spacing
  down = (@row - other.row) * spacing
  square = across * across + down * down
  root = square.isqrt()
  if root * root == square { root } else { root + 1 }
}

// Whether the two plots are different, and meet at a side or a corner.
pub fn Plot.touches(self, other: Plot) -> Bool {
  max((@column - other.column).abs(), (@row - other.row).abs()) == 1
}

pub spec fn squared_distance(a: Plot, b: Plot) -> Int {
  100 * ((a.column - b.column) * (a.column - b.column) + (a.row - b.row) * (a.row - b.row))
}
