// Timber and Flying Squirrels: a game that reads and prints whole lines.
import cli
import random
import ./landscape
import ./map

// Earn a living from a woodlot, and keep it passable for flying squirrels.
data Options {
  seed: u32?,  // play the woodlot with this number, in place of a random one
}

Options is cli.Cli { seed as "--seed N" }

fn main() -> u8 {
  options = cli.read<Options>("timber") catch e { return cli.report(e) }
  seed = options.seed else u32(Random.below(100_000))
  var rng = random.new(seed)
  wood = landscape.generate(edit rng)
  Console.print("Timber and Flying Squirrels: woodlot {seed}")
  for line in map.draw(wood, (_, tree) => map.den_badge(tree)) { Console.print(line) }
  Console.print(map.legend)
  0
}
