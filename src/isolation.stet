// Which dens a cut would isolate, and how. The cut's question, a sale and a cruise all ask here.
import ./cutting { Loss, cut_off_dens, is_cut_off, loss_of }
import ./game { Game }
import ./peril { Peril, peril_at, perils }
import ./plot { Plot }

// A cut isolates a den by a loss in the wood as it stands, by a peril to its family, or by both.
pub type Isolation = cut_off(Loss) | in_peril(Peril) | both(Loss, Peril)

// Returns each den that felling the marked trees would isolate, in the order of their names.
pub fn isolated_dens(game: Game) -> Map<Plot, Isolation> {
  claim lists_isolated_dens(game, result)

  cut_off = cut_off_dens(game.wood, game.marked)
  in_peril = perils(game)
  Map.of_pairs(game.wood.dens().filter_map(den => {
    (den, try Isolation.from(cut_off.get(den), in_peril.get(den)))
  }))
}

fn Isolation.from(loss: Loss?, peril: Peril?) -> Isolation? {
  match (loss, peril) {
    (some(lost), some(danger)) => :both(lost, danger)
    (some(lost), none) => :cut_off(lost)
    (none, some(danger)) => :in_peril(danger)
    (none, none) => none
  }
}

pub fn Isolation.words(self) -> Text {
  claim result == right_words(self)

  match self {
    :cut_off(loss) => loss.words
    :in_peril(peril) => peril.words
    :both(loss, peril) => "{loss.words}, and {peril.words}"
  }
}

pub proof fn no_marks_isolate_no_den(game: Game) {
  require game.marked.is_empty()
  claim isolates_no_den(game)
}

// So comparing two isolations is as good as comparing what the player would read of them.
pub proof fn no_two_isolations_read_alike() {
  claim every a: Isolation {
    every b: Isolation { (right_words(a) == right_words(b)) == (a == b) }
  }
}

pub spec fn isolation_of(game: Game, den: Plot) -> Isolation? {
  peril = peril_at(game, den)
  if not is_cut_off(game.wood, game.marked, den) { return :in_peril(try peril) }
  loss = loss_of(game.wood, game.marked, den)
  if peril is some(danger) { :both(loss, danger) } else { :cut_off(loss) }
}

pub spec fn lists_isolated_dens(game: Game, listed: Map<Plot, Isolation>) -> Bool {
  every den: Plot { listed.get(den) == isolation_of(game, den) }
}

pub spec fn isolates_no_den(game: Game) -> Bool {
  every den: Plot { isolation_of(game, den) is none }
}

pub spec fn right_words(isolation: Isolation) -> [u8] {
  match isolation {
    :cut_off(loss) => words_for_loss(loss)
    :in_peril(peril) => words_for_peril(peril)
    :both(loss, peril) => words_for_loss(loss) + ", and " + words_for_peril(peril)
  }
}

spec fn words_for_loss(loss: Loss) -> [u8] {
  match loss {
    :tree => "felled with its tree"
    :food => "no round trip to food"
    :mate => "no round trip to a mate"
    :food_and_mate => "no round trip to food or to a mate"
  }
}

spec fn words_for_peril(peril: Peril) -> [u8] {
  match peril {
    :starving => "would starve this year"
    :dying_out => "would die out this year"
    :trapped => "could no longer escape to a new box"
  }
}
