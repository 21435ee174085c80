import ./drawings { drawn, plots }

fn cut_off_by(drawing: Str, marked: Str) -> List<Plot> {
  cut_off_dens(drawn(drawing), Set.of(plots(marked))).keys()
}

test "a tree three times as tall fetches 27 times as much" {
  expect price(10, 100) == 20 and price(30, 100) == 540
  expect price(30, 80) == 432 and price(30, 120) == 648
}

test "a cut that only takes the way back cuts the den off" {
  expect cut_off_by("Y24@ . *12 ^30", "D1") == plots("A1")
}

test "two cuts that are each harmless can cut a den off together" {
  drawing = "Y24@ ^15 *15\n. ^15 ."
  expect cut_off_by(drawing, "B1").is_empty() and cut_off_by(drawing, "B2").is_empty()
  expect cut_off_by(drawing, "B1 B2") == plots("A1")
}

test "a cut between two families cuts both off, though both still have food" {
  expect cut_off_by("*10 Y20@ . ^20 . Y20@ *10", "D1") == plots("B1 F1")
}

test "an empty den counts too, whether it's cut off or felled" {
  expect cut_off_by("^10o ^10 *10", each("A1", "B1", "C1")) == plots("A1")
}

test "a cut isn't blamed for a den that had nothing to lose" {
  expect cut_off_by("Y20@ ^10 . . . *10", "B1").is_empty()
}
