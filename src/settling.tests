import ./drawings { at, drawn, plots }
import ./seasons { breed_in }

test "a kit settles in the nearest den that it can reach, if that has food" {
  var wood = drawn("*10 *10 Y20@ . ^30@ . . ^10o *10 ^10o\n.\n.\n. . . . ^10o")
  var families_so_far: Size = 2
  births = breed_in(edit wood)
  news = disperse(edit wood, births, edit families_so_far)
  expect news
    == [News { family: Family { number: 2 }, den: at("H1"), event: :settled(Family { number: 0 }) }]
  expect wood.homes() == plots("C1 E1 H1") and families_so_far == 3
}
