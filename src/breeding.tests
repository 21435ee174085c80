import random
import ./drawings { at, drawn, plots }
import ./seasons { after_seeking_food, breed_in, year_in, year_of_first_family }

test "each litter takes two willows, and the older family eats first" {
  var wood = drawn("Y20@ *10 *10 *10 Y20@")
  expect breed_in(edit wood).map(item => item.event)
    == [:litter, :no_litter(:too_few_willows(1), 3)]
  wood = drawn("Y20@ *10 *10 *10 Y20@ *10")
  expect breed_in(edit wood).map(item => item.event) == [:litter, :litter]
}

test "a willow with no way back feeds no litter" {
  var wood = drawn("*10 Y20@ . Y20@ . *10")
  expect breed_in(edit wood).all(item => item.event == :no_litter(:too_few_willows(1), 3))
}

test "a family is two willows short if its elders have taken them all" {
  var wood = drawn("Y20@ *10 *10 Y20@")
  expect breed_in(edit wood)[1].event == :no_litter(:too_few_willows(2), 3)
}

test "a litter has two to four kits, and a family without one has none" (seed: u32) {
  var wood = drawn("Y20@ *10 *10 *10 Y20@ *10 Y20@"), rng = random.new(seed)
  sizes = draw_litter_sizes(breed_in(edit wood), edit rng)
  expect sizes.keys() == plots("A1 E1") and sizes.values() is [2..=4, 2..=4]
}

test "families that are cut off from each other count down, and die out" {
  var wood = drawn("*10 *10 Y20@ . ^20 . Y20@ *10 *10")
  expect breed_in(edit wood, cut: "E1").map(item => item.event)
    == List.filled(2, Event.no_litter(:no_mate(:cutting), 3))
  expect breed_in(edit wood)[0].event == :no_litter(:no_mate(none), 2)
  expect breed_in(edit wood)[0].event == :no_litter(:no_mate(none), 1)
  expect breed_in(edit wood).all(item => item.event == :died_out(:no_mate(none)))
  expect wood.homes().is_empty()
}

test "a year spent stranded puts off dying out, but doesn't start the count again" {
  var wood = drawn("*8 Y20@ *10")
  wood.set_family(at("B1"), Family { number: 0, barren_years: 3 })
  wood = after_seeking_food(year_in(wood, cut: "C1")).0
  expect breed_in(edit wood).is_empty()
  wood.trees[at("A1")].grow()
  expect year_of_first_family(year_in(wood)) == [:died_out(:no_mate(none))]
}

test "a litter starts the count again" {
  var wood = drawn("*10 *10 Y20@ . Y20@")
  wood.set_family(at("C1"), Family { number: 0, barren_years: 3 })
  _ = breed_in(edit wood)
  expect wood.family_at(at("C1")) == Family { number: 0 }
}
