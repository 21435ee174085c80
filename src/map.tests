import ./drawings { drawn }

test "the map shows each tree, its den, the brook and its banks" {
  drawing = draw(drawn("Y24@ ^8 ~ *12 ^30o"), (_, tree) => den_badge(tree))
  lines = drawing.lines()
  expect lines.size == 10
  expect lines[..3] == [
    "    A    B    C    D    E    F    G    H    I    J    K    L    M    N",
    "1  Y24@ ^8   ~~~~ *12  ^30o  .    .    .    .    .    .    .    .    .",
    "2   .    ,    ,    ,    .    .    .    .    .    .    .    .    .    .",
  ]
}
