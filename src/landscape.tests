import random
import ./habitat { has_access }

test "a new wood has four families, each with food, mates and a territory" (seed: u32) {
  var rng = random.new(seed)
  wood = generate(edit rng)
  expect wood.homes().size == 4
  for home in wood.homes() {
    expect has_access(wood, home, :food) and has_access(wood, home, :mate)
    expect wood.dens().all(other => other == home or other.distance(home) >= 30)
  }

  for plot, tree in wood.trees {
    expect not wood.brook.has(plot)
    expect tree.species != :willow or wood.is_bank(plot)
  }
}
