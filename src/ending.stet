// When a game is over, and how well it went.
import ./game { Game }
import ./habitat { has_access }
import ./prose { dollars, paragraph }
import ./wood { Wood }

pub const last_year = 20
pub const goal_families = 7

pub table Ending | verdict: Str {
  bankrupt       | "You couldn't make a living, and the woodlot is sold. You lose."
  deserted       | "The last flying squirrel has gone from the wood. You lose."
  struggling     | "You retire, but too few families are thriving for the colony to last. You lose."
  thriving       | "You retire, and the dusk is full of gliding squirrels. You win!"
}

pub fn ending(game: Game) -> Ending? {
  if game.cash() < 0 { return :bankrupt }
  if game.wood.homes().is_empty() { return :deserted }
  if game.year <= last_year { return none }
  if thriving_families(game.wood) >= goal_families { :thriving } else { :struggling }
}

// Counts the families that have a round trip both to food and to a mate.
pub fn thriving_families(wood: Wood) -> Size {
  wood.homes().count(den => has_access(wood, den, :food) and has_access(wood, den, :mate))
}

pub fn farewell(game: Game, how: Ending) -> Text {
  """
    {paragraph("", how.verdict)}
      Years:              {game.year - 1} of {last_year}
      Thriving families:  {thriving_families(game.wood)}, for a goal of {goal_families}
      Kits born:          {game.kits_born}
      Savings:            {dollars(game.cash())}
    """
}
