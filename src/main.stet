// Timber and Flying Squirrels: a game that reads and prints whole lines.

fn main() { Console.print("Timber and Flying Squirrels") }
