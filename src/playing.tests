// A helper for tests that play a real woodlot.
import ./session { Session }

pub fn after_typing(seed: u32, lines: [Str]) -> Session {
  var session = Session.new(seed)
  for line in lines { _ = session.respond(line) }
  session
}
