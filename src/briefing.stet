// What a new player is told.
import ./breeding { willows_per_litter }
import ./cutting { price }
import ./ending { goal_families, last_year }
import ./game { box_cost, living_cost, seedling_cost, seedlings_per_year }
import ./prose { dollars, paragraph }
import ./tree { Species, grown_height, max_barren_years }
import ./wood { den_spacing }

pub const introduction = """
  Flying squirrels live in your woodlot. They can only glide as far as the tree
  they leave is tall, and the tall trees are the ones that pay. Earn {dollars(living_cost)} a
  year for {last_year} years, and retire with {goal_families} thriving families: ones that can get
  to food and to a mate, and back.
  """

const gliding = """
  A tree launches a squirrel as far as it's tall. It's 10 m to the next plot, 15 m on the diagonal,
  20 m over one plot, 23 m for a knight's move and 30 m over two. Squirrels climb each tree that
  they land on.
  """

const food = """
  Willows of {grown_height} m or more, with a route there and a route back. A family with none is
  stranded. It escapes to an empty den that has food, even by a one-way route, or else starves the
  year after.
  """

const litters = """
  A litter takes a round trip to another family, and {willows_per_litter} willows of its own. Older
  families eat first. One kit settles in an empty den that has food. After {max_barren_years} years
  with no litter, a family dies out.
  """

const dens = """
  A box costs {dollars(box_cost)}, and goes on a spruce or an aspen of {grown_height} m or more, at
  least {den_spacing} m from any other den. Woodpeckers dig hollows in large aspens. A family's tree
  can't be felled.
  """

const timber = """
  A tree of 10 m fetches {dollars(price(10, 100))}, 20 m {dollars(price(20, 100))} and 30 m
  {dollars(price(30, 100))}, give or take a fifth each year. Windfall fetches a quarter. If you
  can't pay {dollars(living_cost)} at the end of a year, you lose.
  """

const wind = """
  It comes after the year's growth. It takes tall trees, old ones (at their full height), and those
  with fewer than two grown neighbours. Old willows go soonest, so keep planting them. Gales double
  the risk. Families' trees are safe, and so are any that are still under {grown_height} m.
  """

const planting = """
  Seedlings cost {dollars(seedling_cost)}, and you can get {seedlings_per_year} a year. Willows only
  take on the bank. Each year:
  """

pub fn rules() -> Text {
  topics = [
    topic("Gliding", gliding),
    topic("Food", food),
    topic("Litters", litters),
    topic("Dens", dens),
    topic("Timber", timber),
    topic("Wind", wind),
    topic("Planting", planting),
  ]

  topics.join("\n") + Species.all.map(kind => growth(kind)).join("")
}

fn topic(name: Str, text: Str) -> Text { paragraph("{name}:".pad_end(10), text.replace("\n", " ")) }

fn growth(kind: Species) -> Text {
  young = "{kind.spurt} m until it's {kind.young_until} m"
  "\n            {kind.name} grows {young}, then 1 m until it's {kind.full_height} m"
}
