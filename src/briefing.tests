import ./session { Session }

test "the rules give the prices, the growth rates and the needs of a litter" {
  var session = Session.new(7)
  expect session.respond("rules") == """
    Gliding:  A tree launches a squirrel as far as it's tall. It's 10 m to the next
              plot, 15 m on the diagonal, 20 m over one plot, 23 m for a knight's
              move and 30 m over two. Squirrels climb each tree that they land on.
    Food:     Willows of 10 m or more, with a route there and a route back. A
              family with none is stranded. It escapes to an empty den that has
              food, even by a one-way route, or else starves the year after.
    Litters:  A litter takes a round trip to another family, and 2 willows of its
              own. Older families eat first. One kit settles in an empty den that
              has food. After 4 years with no litter, a family dies out.
    Dens:     A box costs $80, and goes on a spruce or an aspen of 10 m or more, at
              least 30 m from any other den. Woodpeckers dig hollows in large
              aspens. A family's tree can't be felled.
    Timber:   A tree of 10 m fetches $20, 20 m $160 and 30 m $540, give or take a
              fifth each year. Windfall fetches a quarter. If you can't pay $700 at
              the end of a year, you lose.
    Wind:     It comes after the year's growth. It takes tall trees, old ones (at
              their full height), and those with fewer than two grown neighbours.
              Old willows go soonest, so keep planting them. Gales double the risk.
              Families' trees are safe, and so are any that are still under 10 m.
    Planting: Seedlings cost $30, and you can get 3 a year. Willows only take on
              the bank. Each year:
                spruce grows 2 m until it's 20 m, then 1 m until it's 32 m
                aspen grows 3 m until it's 17 m, then 1 m until it's 24 m
                willow grows 2 m until it's 10 m, then 1 m until it's 15 m
    """
}
