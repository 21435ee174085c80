// Outlooks in real woodlots.
import ./playing { play }
import ./session { Session }

test "with no marks, the outlook has just the years" {
  var session = Session.new(7)
  expect session.respond("outlook") == """
    Outlook, with no windfall or new hollows:
    Year 1: 4 litters, 1 spare willow, 4 thriving.
    Year 2: 4 litters, 1 spare willow, 4 thriving.
    Year 3: 4 litters, 1 spare willow, 4 thriving.
    Year 4: 4 litters, 1 spare willow, 4 thriving.
    Year 5: 4 litters, 1 spare willow, 4 thriving.
    """

  session = Session.new(3)
  expect session.respond("outlook 1") == """
    Outlook, with no windfall or new hollows:
    Year 1: 3 litters, 0 spare willows, 4 thriving.
      D8 Fern      no litter: 2 willows short
    """
}

test "the outlook follows each family, and compares the cut with no cut" {
  var session = Session.new(7)
  play(edit session, "mark k2 k3 l2 m4")
  expect session.respond("outlook") == """
    Outlook, with no windfall or new hollows, and 4 marked trees felled:
    Year 1: 1 litter, 5 spare willows, 2 thriving.
      N2 Pip       stranded
      G6 Juno      no litter: 1 willow short
      L6 Fern      no litter: no mate
    Year 2: 1 litter, 7 spare willows, 2 thriving.
      N2 Pip       STARVES
      G6 Juno      no litter: 1 willow short
      L6 Fern      no litter: no mate
    Year 3: 1 litter, 7 spare willows, 2 thriving.
      G6 Juno      no litter: 1 willow short
      L6 Fern      no litter: no mate
    Year 4: 1 litter, 7 spare willows, 2 thriving.
      G6 Juno      DIES OUT: 1 willow short
      L6 Fern      DIES OUT: no mate
      G6 Tuuli     a new family
    Year 5: 1 litter, 1 spare willow, 2 thriving.
      G6 Tuuli     no litter: 1 willow short
      L6 Clover    a new family
    With the cut: 5 litters, 2 thriving.
    Without the cut: 20 litters, 4 thriving.
    """
}

test "the outlook calls off a question, and starts from the year that it is" {
  var session = Session.new(7)
  play(edit session, "mark k2 k3 l2 m4; cut")
  expect session.respond("outlook 1") == """
    Nothing was cut, and the marks stay.
    Outlook, with no windfall or new hollows, and 4 marked trees felled:
    Year 1: 1 litter, 5 spare willows, 2 thriving.
      N2 Pip       stranded
      G6 Juno      no litter: 1 willow short
      L6 Fern      no litter: no mate
    With the cut: 1 litter, 2 thriving.
    Without the cut: 4 litters, 4 thriving.
    """

  expect session.respond("yes") == "There's no question to answer."
  play(edit session, "cut; yes; next")
  expect session.respond("outlook 3") == """
    Outlook, with no windfall or new hollows:
    Year 2: 1 litter, 7 spare willows, 2 thriving.
      N2 Pip       STARVES
      G6 Juno      no litter: 1 willow short
      L6 Fern      no litter: no mate
    Year 3: 1 litter, 7 spare willows, 2 thriving.
      G6 Juno      no litter: 1 willow short
      L6 Fern      no litter: no mate
    Year 4: 1 litter, 7 spare willows, 2 thriving.
      G6 Juno      DIES OUT: 1 willow short
      L6 Fern      DIES OUT: no mate
      G6 Tuuli     a new family
    """
}

test "the outlook shows a box saving a stranded family, and a cut undoing that" {
  var session = Session.new(71)
  play(edit session, "mark k9; cut; yes; next")
  expect session.respond("outlook 1") == """
    Outlook, with no windfall or new hollows:
    Year 2: 3 litters, 7 spare willows, 3 thriving.
      N9 Fern      STARVES
    """

  play(edit session, "box k6")
  expect session.respond("outlook 1") == """
    Outlook, with no windfall or new hollows:
    Year 2: 4 litters, 5 spare willows, 4 thriving.
      N9 Fern      escapes to K6
    """

  play(edit session, "mark n7")
  expect session.respond("outlook 2") == """
    Outlook, with no windfall or new hollows, and 1 marked tree felled:
    Year 2: 3 litters, 7 spare willows, 4 thriving.
      N9 Fern      STARVES
      K6 Tuuli     a new family
    Year 3: 4 litters, 5 spare willows, 4 thriving.
    With the cut: 7 litters, 4 thriving.
    Without the cut: 8 litters, 5 thriving.
    """
}

test "the outlook shows a willow bearing in time for a new family" {
  var session = Session.new(7)
  play(edit session, "box c1")
  expect session.respond("outlook") == """
    Outlook, with no windfall or new hollows:
    Year 1: 4 litters, 1 spare willow, 5 thriving.
      C1 Tuuli     a new family
    Year 2: 4 litters, 1 spare willow, 5 thriving.
      C1 Tuuli     no litter: 1 willow short
    Year 3: 4 litters, 1 spare willow, 5 thriving.
      C1 Tuuli     no litter: 1 willow short
    Year 4: 4 litters, 1 spare willow, 5 thriving.
      C1 Tuuli     no litter: 1 willow short
    Year 5: 4 litters, 1 spare willow, 5 thriving.
      C1 Tuuli     DIES OUT: 1 willow short
      C1 Clover    a new family
    """

  play(edit session, "plant willow g3")
  expect session.respond("outlook 6") == """
    Outlook, with no windfall or new hollows:
    Year 1: 4 litters, 1 spare willow, 5 thriving.
      C1 Tuuli     a new family
    Year 2: 4 litters, 1 spare willow, 5 thriving.
      C1 Tuuli     no litter: 1 willow short
    Year 3: 4 litters, 1 spare willow, 5 thriving.
      C1 Tuuli     no litter: 1 willow short
    Year 4: 5 litters, 0 spare willows, 5 thriving.
    Year 5: 5 litters, 0 spare willows, 5 thriving.
    Year 6: 5 litters, 0 spare willows, 5 thriving.
    """
}

test "each forecast stops on its own" {
  var session = Session.new(7)
  play(edit session, "mark g5 g2 j4 h9 j3 j8 k6 k8 k9")
  expect session.respond("outlook 20") == """
    Outlook, with no windfall or new hollows, and 9 marked trees felled:
    Year 1: 0 litters, 0 spare willows, 0 thriving.
      N2 Pip       stranded
      C4 Moss      stranded
      G6 Juno      stranded
      L6 Fern      stranded
    Year 2: 0 litters, 0 spare willows, 0 thriving.
      N2 Pip       STARVES
      C4 Moss      STARVES
      G6 Juno      STARVES
      L6 Fern      STARVES
    With the cut: 0 litters, 0 thriving.
    Without the cut: 80 litters, 4 thriving.
    """
}
