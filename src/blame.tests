// What the survey blames for a missing mate, in real woodlots.
import ./playing { after_typing }

// Types the lines, each of which ends at a semicolon, and then ends the year.
fn survey_after(seed: u32, lines: Str) -> Text {
  var session = after_typing(seed, lines.split(';').list())
  session.respond("next")
}

test "a cut is blamed if it keeps an escaping family's mate from following" {
  expect survey_after(675, "mark f2 d4; cut; yes; next; box j1; box g2; mark g5; cut; yes")
    .contains("G2 Pip       no litter: STRANDED from all mates by cutting.")
}

test "a cut is blamed for the mates that a family would have gained, though it isolates no den" {
  marking = "mark k2 k3; cut; yes; next; box h1; mark d3"
  var session = after_typing(17, marking.split(';').list())
  expect session.respond("cut").contains("No den would be isolated.")
  expect survey_after(17, "{marking}; cut; yes")
    .contains("H1 Pip       no litter: STRANDED from all mates by cutting.")
}

test "a cut isn't blamed for a mate that would have been lost anyway" {
  expect survey_after(73, "mark i8 j8 k8; cut; yes; next; box i9; mark n6; cut; yes")
    .contains("I9 Pip       no litter: no round trip to a mate.")
}

test "windfall isn't blamed for a refuge whose fall made room for another" {
  expect survey_after(9691, "mark d9 g5 k4; cut; yes; box i9")
    .contains("H7 Pip       no litter: STRANDED from all mates by cutting.")
}
