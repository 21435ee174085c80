import ./drawings { drawn_game, drawn_session }
import ./playing { play }
import ./session { Session }

test "each mark changes which trees are safe" {
  var session = Session.new(7)
  expect session.respond("cruise") == """
        A    B    C    D    E    F    G    H    I    J    K    L    M    N
    1   .   Y15+ ^32+  .    .    .    ,   ~~~~ ~~~~  ,    ,   Y12+  .    .
    2   .    .   Y23+ ^30+  .   ^32- *11+ ^23- ~~~~ ~~~~ ^32+ ^19+  .   Y24@
    3   .   ^31+ ^27+  .   Y20+  .    ,   ~~~~ ~~~~ *12- ^31+  .    .    .
    4   .    .   Y23@ ^32+ Y22+  .    ,   ~~~~ ~~~~ *14+ ^28+  .   Y24! Y10+
    5   .   Y19+ ^18+  .   ^20+  .   *11+  ,   ~~~~ ~~~~  ,    .    .    .
    6   .    .   ^20+ ^21+ ^31+  ,   Y21@ ~~~~ ~~~~  ,   *13+ Y21@  .    .
    7  ^26+ ^23+ ^25+  .    .    ,   ~~~~ ~~~~  ,    ,   ^28+  .   ^31!  .
    8   .    .    .    .   ^26+  ,   ^27+ ~~~~ ~~~~ *13+ *13- ^21+  .    .
    9   .   Y16+  .    .    .   ^30+ ^25+ *10+ ~~~~ ~~~~ *13+  .    .    .
    As your next mark: ! isolates a den  - costs litters or families  + safe
    Best safe trees: C1 $655, D4 $655, K2 $655, B3 $595, E6 $595
    """

  play(edit session, "mark k2")
  expect session.respond("cruise") == """
        A    B    C    D    E    F    G    H    I    J    K    L    M    N
    1   .   Y15+ ^32+  .    .    .    ,   ~~~~ ~~~~  ,    ,   Y12+  .    .
    2   .    .   Y23+ ^30+  .   ^32- *11+ ^23- ~~~~ ~~~~ ^32x ^19+  .   Y24@
    3   .   ^31+ ^27+  .   Y20+  .    ,   ~~~~ ~~~~ *12- ^31-  .    .    .
    4   .    .   Y23@ ^32+ Y22+  .    ,   ~~~~ ~~~~ *14+ ^28+  .   Y24! Y10+
    5   .   Y19+ ^18+  .   ^20+  .   *11+  ,   ~~~~ ~~~~  ,    .    .    .
    6   .    .   ^20+ ^21+ ^31+  ,   Y21@ ~~~~ ~~~~  ,   *13+ Y21@  .    .
    7  ^26+ ^23+ ^25+  .    .    ,   ~~~~ ~~~~  ,    ,   ^28+  .   ^31!  .
    8   .    .    .    .   ^26+  ,   ^27+ ~~~~ ~~~~ *13+ *13- ^21+  .    .
    9   .   Y16+  .    .    .   ^30+ ^25+ *10+ ~~~~ ~~~~ *13+  .    .    .
    As your next mark: ! isolates a den  - costs litters or families  + safe
    Best safe trees: C1 $655, D4 $655, B3 $595, E6 $595, D2 $540
    """

  play(edit session, "mark k3")
  expect session.respond("cruise") == """
        A    B    C    D    E    F    G    H    I    J    K    L    M    N
    1   .   Y15+ ^32+  .    .    .    ,   ~~~~ ~~~~  ,    ,   Y12+  .    .
    2   .    .   Y23+ ^30+  .   ^32+ *11+ ^23+ ~~~~ ~~~~ ^32x ^19+  .   Y24@
    3   .   ^31+ ^27+  .   Y20+  .    ,   ~~~~ ~~~~ *12+ ^31x  .    .    .
    4   .    .   Y23@ ^32+ Y22+  .    ,   ~~~~ ~~~~ *14+ ^28+  .   Y24! Y10+
    5   .   Y19+ ^18+  .   ^20+  .   *11+  ,   ~~~~ ~~~~  ,    .    .    .
    6   .    .   ^20+ ^21+ ^31+  ,   Y21@ ~~~~ ~~~~  ,   *13+ Y21@  .    .
    7  ^26+ ^23+ ^25+  .    .    ,   ~~~~ ~~~~  ,    ,   ^28+  .   ^31!  .
    8   .    .    .    .   ^26+  ,   ^27+ ~~~~ ~~~~ *13+ *13- ^21+  .    .
    9   .   Y16+  .    .    .   ^30+ ^25+ *10+ ~~~~ ~~~~ *13+  .    .    .
    As your next mark: ! isolates a den  - costs litters or families  + safe
    Best safe trees: C1 $655, D4 $655, F2 $655, B3 $595, E6 $595
    """
}

test "a tree isn't blamed for the dens that the marks already isolate" {
  var session = Session.new(7)
  play(edit session, "mark k2 k3 l2 m4")
  expect session.respond("cruise") == """
        A    B    C    D    E    F    G    H    I    J    K    L    M    N
    1   .   Y15+ ^32+  .    .    .    ,   ~~~~ ~~~~  ,    ,   Y12+  .    .
    2   .    .   Y23+ ^30+  .   ^32+ *11+ ^23+ ~~~~ ~~~~ ^32x ^19x  .   Y24@
    3   .   ^31+ ^27+  .   Y20+  .    ,   ~~~~ ~~~~ *12+ ^31x  .    .    .
    4   .    .   Y23@ ^32+ Y22+  .    ,   ~~~~ ~~~~ *14+ ^28+  .   Y24x Y10+
    5   .   Y19+ ^18+  .   ^20+  .   *11+  ,   ~~~~ ~~~~  ,    .    .    .
    6   .    .   ^20+ ^21+ ^31+  ,   Y21@ ~~~~ ~~~~  ,   *13+ Y21@  .    .
    7  ^26+ ^23+ ^25+  .    .    ,   ~~~~ ~~~~  ,    ,   ^28+  .   ^31+  .
    8   .    .    .    .   ^26+  ,   ^27+ ~~~~ ~~~~ *13+ *13+ ^21+  .    .
    9   .   Y16+  .    .    .   ^30+ ^25+ *10+ ~~~~ ~~~~ *13+  .    .    .
    As your next mark: ! isolates a den  - costs litters or families  + safe
    Best safe trees: C1 $655, D4 $655, F2 $655, B3 $595, E6 $595
    """
}

test "a stranded family's refuge isn't safe, and nor is the way there" {
  var session = Session.new(71)
  play(edit session, "mark k9; cut; yes; next; box k6")
  expect session.respond("cruise") == """
        A    B    C    D    E    F    G    H    I    J    K    L    M    N
    1   .    .    .    .   Y24+  ,   ~~~~ ~~~~ *11+ ^23+  .   ^32+  .    .
    2   .   Y13+ ^32+  .    .   *15+ *13+ ~~~~ ~~~~ Y24@ *11+  .    .   ^22+
    3   .   Y13+ Y24@ Y19+ ^20+  .   ^32-  ,   ~~~~ ~~~~ Y15+ Y24+  .    .
    4  ^24+  .    .   Y16+  .    .   *14+ ~~~~ ~~~~  ,   *13+  .    .   ^23+
    5   .   ^25+ Y24+ ^32+  .    .   ^24+ *12+ ~~~~ ~~~~ *15+  .    .   Y14+
    6   .   Y23@ ^21+  .   Y17+  .   *11+ ~~~~ ~~~~ *15+ ^31! ^28+ ^21+  .
    7   .    .    .    .   ^27+  .   Y24+ *13+ ~~~~ ~~~~  ,    .   Y16+ Y16!
    8   .   Y24+  .    .   Y16+  .   *11+ Y19+ ~~~~ ~~~~ *15+  .    .    .
    9   .   Y19+  .    .    .    .   *14+ ~~~~ ~~~~  ,    ,    .    .   Y21@
    As your next mark: ! isolates a den  - costs litters or families  + safe
    Best safe trees: C2 $622, D5 $622, L1 $622, L6 $417, E7 $373
    """
}

test "a seedling costs the litters that it would feed" {
  var session = Session.new(7)
  play(edit session, "box c1; plant willow g3")
  expect session.respond("cruise") == """
        A    B    C    D    E    F    G    H    I    J    K    L    M    N
    1   .   Y15+ ^32!  .    .    .    ,   ~~~~ ~~~~  ,    ,   Y12+  .    .
    2   .    .   Y23+ ^30+  .   ^32- *11- ^23- ~~~~ ~~~~ ^32+ ^19+  .   Y24@
    3   .   ^31+ ^27+  .   Y20+  .   *2-  ~~~~ ~~~~ *12- ^31+  .    .    .
    4   .    .   Y23@ ^32+ Y22+  .    ,   ~~~~ ~~~~ *14- ^28+  .   Y24! Y10+
    5   .   Y19+ ^18+  .   ^20+  .   *11-  ,   ~~~~ ~~~~  ,    .    .    .
    6   .    .   ^20+ ^21+ ^31+  ,   Y21@ ~~~~ ~~~~  ,   *13- Y21@  .    .
    7  ^26+ ^23+ ^25+  .    .    ,   ~~~~ ~~~~  ,    ,   ^28+  .   ^31!  .
    8   .    .    .    .   ^26+  ,   ^27+ ~~~~ ~~~~ *13- *13- ^21+  .    .
    9   .   Y16+  .    .    .   ^30+ ^25- *10- ~~~~ ~~~~ *13-  .    .    .
    As your next mark: ! isolates a den  - costs litters or families  + safe
    Best safe trees: D4 $655, K2 $655, B3 $595, E6 $595, K3 $595
    """
}

const eighteen_years = """
  mark c1; cut; yes; plant spruce b2 m3 a5; next
  mark b3; cut; yes; plant spruce a4 a8 e9; next
  mark d2; cut; yes; plant willow g1 j6 j1; next
  mark e6; cut; yes; plant spruce d3 d8 b4; next
  mark k2; cut; yes; plant spruce n1 d7 e7; next
  mark c3; cut; yes; plant willow k5 j7 f7; next
  mark a7; cut; yes; plant spruce e1 b8 f3; next
  mark c7; cut; yes; plant spruce c9 f1 f4; next
  mark g8; cut; yes; plant willow h5 i7 g8; next
  mark b7; cut; yes; plant spruce m5 a3 k7; next
  mark e8; cut; yes; plant spruce l1 m2 l3; next
  mark k3; cut; yes; plant willow k6 h9 j4; next
  mark c6; cut; yes; plant spruce c8 d2 n9; next
  mark l2 l8; cut; yes; plant spruce b5 n5 n7; next
  plant willow g5 f6 f7; next
  mark a5 b2; cut; yes; plant spruce e3 l2 d4; next
  mark a4 m3; cut; yes; plant spruce l8 e8 d5; next
  mark f2; cut; yes; plant willow g8 g3 j3; next
  """

test "late in the game, only the years that are left count" {
  var session = Session.new(7)
  play(edit session, eighteen_years)
  expect session.respond("outlook") == """
    Outlook, with no windfall or new hollows:
    Year 19: 2 litters, 2 spare willows, 2 thriving.
    Year 20: 2 litters, 2 spare willows, 2 thriving.
    """

  expect session.respond("cruise") == """
        A    B    C    D    E    F    G    H    I    J    K    L    M    N
    1   .   Y24+  .    .   ^23+  .    ,   ~~~~ ~~~~  ,    ,   ^18+  .    .
    2   .    .    .   ^14+  .    .    ,    ,   ~~~~ ~~~~  ,   ^8+  ^18+ Y24@
    3  ^20+  .    .   ^26! ^8+  ^23! *4+  ~~~~ ~~~~ *4+   ,   ^18+  .    .
    4   .   ^26+ Y24! ^8+   .   ^22!  ,   ~~~~ ~~~~ *13+ ^32+  .   Y24+ Y24+
    5   .   ^12+  .   ^6+   .    .   *10+  ,   ~~~~ ~~~~ *15+  .   ^20+ ^12+
    6   .    .    .   ^32+  .   *10+ Y24! ~~~~ ~~~~ *15+ *13+ Y24@  .    .
    7   .    .    .   ^25+  .   *10+ ~~~~ ~~~~ *15+  ,   ^20+  .    .   ^12+
    8  ^28+ ^23+ ^14+  .   ^6+   ,   *4+  ~~~~ ~~~~ *15+  ,   ^6+   .    .
    9   .    .   ^22+  .   ^28+  .    ,   *13+ ~~~~ ~~~~  ,    .    .   ^14+
    As your next mark: ! isolates a den  - costs litters or families  + safe
    Best safe trees: D6 $747, K4 $747, A8 $500, E9 $500, B4 $400
    """
}

test "there may be fewer than five safe trees, or none" {
  expect cruise(drawn_game("*10 Y20@ ^10 ^30")).ends_with("\nBest safe trees: D1 $540, C1 $20")
  expect cruise(drawn_game("*10 Y20@")).ends_with("\nBest safe trees: none")
}

test "trees that pay the same go by column and then row, whatever their heights" {
  expect cruise(drawn_game("^2 ^3 *10 Y20@\n^3")).ends_with(": A1 $0, A2 $0, B1 $0")
}

test "a tree that would only take a line out of the cut's question is safe" {
  var session = drawn_session("*10 ^20@ . ^10 ^10 . . ^30@ *10\n. . . . *10\n.\n.\n.\n^32 ^32 ^32")
  play(edit session, "mark i1 a6 b6 c6; cut; yes; next; box e1; mark a1")

  expect session.respond("cut").contains("Moss's hollow at H1: would starve this year")
  expect session.respond("cruise").contains("1  *11x ^21@  .   ^12+ ^12!")

  // Without D1, Pip can't take the refuge that Moss needs.
  play(edit session, "mark d1")
  expect not session.respond("cut").contains("Moss")
}
