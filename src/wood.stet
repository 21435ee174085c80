// The woodlot, and the rule for gliding through it.
import ./plot { Plot, squared_distance }
import ./tree { Family, Tree }

pub const den_spacing = 30  // Each den's territory keeps other dens this many metres away.

pub data Wood { trees: Map<Plot, Tree> = Map(), brook: Set<Plot> = Set() }

// Returns the plot of every den, lived in or not, in the order of their names.
pub fn Wood.dens(self) -> List<Plot> {
  claim every plot: Plot { result.has(plot) == @has_den(plot) }

  @trees.keys().filter(plot => @has_den(plot)).sorted()
}

pub fn Wood.has_den(self, plot: Plot) -> Bool {
  @trees.get(plot) is some(tree) and tree.den is not none
}

pub fn Wood.family_at(self, plot: Plot) -> Family? { (try @trees.get(plot)).family() }

pub fn Wood.set_family(edit self, plot: Plot, family: Family?) {
  claim same_trees(old self, self) and @family_at(plot) == family
  claim every other: Plot {
    other == plot or @family_at(other) == (old self).family_at(other)
  }

  edit den = @trees[plot].den else panic("a family needs a den")
  den.family = family
}

// Returns the dens that have a family.
pub fn Wood.homes(self) -> List<Plot> { @dens().filter(den => @family_at(den) is not none) }

pub fn Wood.home_of(self, family: Family) -> Plot? {
  @trees.keys().first_where(plot => @family_at(plot)?.number == family.number)
}

// Returns a den whose territory includes this plot.
pub fn Wood.den_near(self, plot: Plot) -> Plot? {
  claim (result is none) == every den: Plot { not @has_den(den) or den.distance(plot) >= 30 }

  @dens().first_where(den => den.distance(plot) < den_spacing)
}

pub fn Wood.is_bank(self, plot: Plot) -> Bool {
  not @brook.has(plot) and @brook.any(water => water.touches(plot))
}

pub fn Wood.without(self, fallen: Set<Plot>) -> Wood {
  claim every plot: Plot {
    result.trees.get(plot) == if fallen.has(plot) { none } else { @trees.get(plot) }
  }

  claim if fallen.is_empty() { identical(result, self) }

  if fallen.is_empty() { return self }
  Wood { ..copy self, trees: @trees.filter((plot, _) => not fallen.has(plot)) }
}

// A squirrel climbs to the top of one tree and lands at the foot of another, so only the height of
// the first one matters.
pub fn Wood.can_glide(self, from: Plot, to: Plot) -> Bool {
  claim result == is_glide(self, from, to)

  launch = @trees.get(from) else return false
  from != to and from.distance(to) <= launch.height and @trees.has(to)
}

// The spec's rule, with the true distance: the launch height has to cover it.
pub spec fn is_glide(wood: Wood, from: Plot, to: Plot) -> Bool {
  from != to
    and wood.trees.has(to)
    and wood.trees.get(from) is some(launch)
    and squared_distance(from, to) <= launch.height * launch.height
}

pub spec fn suits_box(wood: Wood, plot: Plot) -> Bool {
  wood.trees.get(plot) is some(tree)
    and tree.species != :willow
    and tree.height >= 10
    and every den: Plot { not wood.has_den(den) or den.distance(plot) >= 30 }
}

// Each tree still stands as it was, though its den may have changed.
pub spec fn keeps_trees(before: Wood, after: Wood) -> Bool {
  every plot: Plot {
    if before.trees.get(plot) is some(was) {
      after.trees.get(plot) is some(tree)
        and tree.species == was.species
        and tree.height == was.height
    }
  }
}

// Each tree still stands, and is no shorter.
pub spec fn keeps_or_grows_trees(before: Wood, after: Wood) -> Bool {
  every plot: Plot {
    if before.trees.get(plot) is some(was) {
      after.trees.get(plot) is some(tree)
        and tree.species == was.species
        and tree.height >= was.height
    }
  }
}

pub spec fn same_trees(a: Wood, b: Wood) -> Bool { keeps_trees(a, b) and keeps_trees(b, a) }

pub spec fn same_families(a: Wood, b: Wood) -> Bool {
  every plot: Plot { a.family_at(plot) == b.family_at(plot) }
}
