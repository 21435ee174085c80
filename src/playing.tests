// How a test plays. It starts a session with Session.new or drawn_session, types its way to the
// point with `play`, and calls `respond` for each line whose reply it checks.
import ./session { Session }

// Types each line and ignores its reply. A line ends at a semicolon or a line break.
pub fn play(edit session: Session, lines: Str) {
  for line in lines.replace("\n", ";").split(';') { _ = session.respond(line) }
}
