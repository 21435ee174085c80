import ./drawings { at }

test "every plot's name reads back, in either case" {
  plot = each(all_plots())
  expect Plot.parse("{plot}") == plot
  expect Plot.parse("{plot}".lower_ascii()) == plot
}

test "a name outside the woodlot isn't a plot" {
  expect Plot.parse(each("", "A", "A0", "A10", "O1", "4C", "@1", "é", "A:")) is none
}

test "distances are rounded up to whole metres" {
  distances = ["A1", "B1", "B2", "A3", "C2", "C3", "D5"].map(name => at("A1").distance(at(name)))
  expect distances == [0, 10, 15, 20, 23, 29, 50]
}

test "a plot touches the eight around it" {
  expect all_plots().count(plot => plot.touches(at("C3"))) == 8
  expect all_plots().count(plot => plot.touches(at("N9"))) == 3
}
