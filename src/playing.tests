// Helpers for tests that play a real woodlot.
import ./session { Session }

pub fn after_typing(seed: u32, lines: [Str]) -> Session {
  var session = Session.new(seed)
  for line in lines { _ = session.respond(line) }
  session
}

// Returns replies that show the wood, the marks, the books and the luck that's to come.
pub fn played_on(take session: Session) -> List<Text> {
  ["map", "unmark all", "next", "yes"].map(line => session.respond(line))
}
