import random
import ./drawings { at, drawn, plots }

test "trees grow fast while they're young, and stop at their full height" {
  wood = drawn("^2 ^20 ^32 Y2 Y17 Y24 *8 *10 *15")
  expect grown(wood) == drawn("^4 ^21 ^32 Y5 Y18 Y24 *10 *11 *15")
}

test "height, age and exposure each add to the risk of windfall" {
  wood = drawn("^20 ^30 *14 *15 . ^20 ^9\n^10 ^10 ^10 ^10 . . ^9")
  expect plots("A1 B1 C1 D1 F1 G1").map(plot => wind_risk(wood, plot)) == [2, 3, 1, 8, 4, 0]
}

test "the wind spares saplings and families, and a calm year spares everything" {
  var rng = random.new(1), fallen = Set<Plot>()
  wood = drawn("Y24@ . ^9 . ^32o")
  for _ in 0..500 {
    expect windfall(wood, :calm, edit rng).is_empty()
    fallen.add_all(windfall(wood, :gale, edit rng))
  }

  expect fallen.keys() == [at("E1")]
}

test "hollows only appear in large aspens outside other dens' territories" {
  var rng = random.new(1), wood = drawn("Y24@ . Y24 Y19 ^30 Y20"), dug = List<Plot>()
  for _ in 0..500 { dug.append(dig_hollows(edit wood, edit rng)) }
  expect dug == plots("F1") and wood.dens() == plots("A1 F1")
}
