// Timber and Flying Squirrels: a game that reads and prints whole lines.
import cli
import io
import ./session { Session }

// Earn a living from a woodlot, and keep it passable for flying squirrels.
data Options {
  seed: u32?,  // play the woodlot with this number, in place of a random one
}

Options is cli.Cli { seed as "--seed N" }

fn play(seed: u32) {
  var session = Session.new(seed), input = io.stdin()
  Console.print("Timber and Flying Squirrels: woodlot {seed}\n\n{session.opening()}\n")
  while session.state != :over and input.read_line() is some(line) {
    Console.print("{session.respond(line.utf8_lossy())}\n")
  }
}

fn main() -> u8 {
  options = cli.read<Options>("timber") catch e { return cli.report(e) }
  play(options.seed else u32(Random.below(100_000))) catch e { return io.report(2, "timber: {e}") }
  0
}
