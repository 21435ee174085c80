// Plays each game twice, once with sell and once with mark, cut and yes.
import random
import ./playing { play }
import ./plot { Plot, all_plots }
import ./prose { plot_list }
import ./session { Session }

type Outcome = sold | refused | isolates

// Returns how a sale should end, and its reply, going by what the other commands say.
fn sell_by_hand(edit session: Session, plots: [Plot]) -> (Outcome, Text) {
  var refusals = List<Text>()
  for line in session.respond("mark {plot_list(plots)}").lines() {
    if line.starts_with("Not ") { refusals.push_unique(line) }
  }

  if not refusals.is_empty() {
    play(edit session, "unmark all")
    return (:refused, "{refusals.join("\n")}\nNothing was sold.")
  }

  question = session.respond("cut")
  if question.cut_text("No den would be isolated.") is (offer, some(_)) {
    return (:sold, offer + session.respond("yes"))
  }

  play(edit session, "unmark all")
  warning = question.lines().filter(line => {
    line.starts_with("WARNING") or (line.contains(" at ") and not line.contains(": keeps "))
  })

  (:isolates, "{warning.join("\n")}\nNothing was sold.\nTo go ahead anyway, use mark and then cut.")
}

fn audit_sales(seed: u32) -> List<Outcome> {
  var selling = Session.new(seed), by_hand = copy selling
  var rng = random.new(seed), outcomes = List<Outcome>()
  while selling.state == :playing {
    for _ in 0..20 {
      plots = rng.sample(all_plots() + all_plots(), rng.between(1, 3))
      (outcome, reply) = sell_by_hand(edit by_hand, plots)
      expect selling.respond("sell {plot_list(plots)}") == reply
      outcomes.push(outcome)
    }

    for line in ["map", "next"] { expect selling.respond(line) == by_hand.respond(line) }
  }

  outcomes
}

test "selling gives the same game as marking, cut and yes" {
  set_time_limit(120s)
  outcomes = List.filled_by(40, seed => audit_sales(u32(seed))).flat_map(items => items)

  // The sales have to be varied enough for that to mean something.
  for kind in Outcome.all { expect outcomes.count(outcome => outcome == kind) >= 50 }
}
