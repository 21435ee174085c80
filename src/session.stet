// The conversation with the player: a line comes in, and some lines go out.
part promises

import ./briefing
import ./command { Command }
import ./cruise { cruise }
import ./cut_notice
import ./ending { ending, farewell, goal_families, last_year, thriving_families }
import ./game { Game, Refusal, living_cost }
import ./isolation { isolates_no_den }
import ./map
import ./outlook { outlook }
import ./plot { Plot }
import ./prose { dollars, paragraph }
import ./tree { Species }
import ./views
import ./wood { Wood, keeps_trees }

const still_marked = "Some trees are still marked. Type cut, or unmark all."

pub type Session { pub readonly game: Game, pub readonly state: State = :playing }
  claim if @state == :confirming_ruin { @game.marked.is_empty() }

// A question can only be answered by the line that comes right after it.
pub type State = playing | confirming_cut | confirming_ruin | over

pub fn Session.new(seed: u32) -> Session { Session.in_game(Game.new(seed)) }

pub fn Session.in_game(take game: Game) -> Session { Session { game } }

pub fn Session.opening(self) -> Text { "{briefing.introduction}\n\n{@map()}\n\n{command.help}" }

pub fn Session.respond(edit self, line: Str) -> Text {
  // Trees are only felled at a yes to the question, or by a sale that isolates no den.
  claim before Game.fell_marked(game) {
    (old @state == :confirming_cut and command.parse returned :yes)
      or (command.parse returned :sell(_) and isolates_no_den(game))
  }

  // A cut of marked trees brings the question, and then the game waits for its answer.
  claim (@state == :confirming_cut) == (command.parse returned :cut and not @game.marked.is_empty())
  claim if @state == :confirming_cut { result.ends_with(cut_notice.question(@game)) }

  // Asking and saying no change nothing in the game, not even the luck that's to come.
  claim if command.parse returned :cut or command.parse returned :no { identical(@game, old @game) }

  // Nor does planning.
  claim if command.parse returned :outlook(_) or command.parse returned :cruise {
    identical(@game, old @game) and @state == :playing
  }

  // A yes to the question fells just the marked trees, and pays what they're worth.
  spec is_confirmed = old @state == :confirming_cut and command.is_yes(line)
  claim if is_confirmed {
    identical(@game.wood, (old @game).wood.without((old @game).marked))
      and @game.balance() == (old @game).balance() + (old @game).marked_value()
  }

  // A sale is all or nothing, and leaves no question waiting.
  claim every command.parse(_) returned order {
    if order is :sell(plots) {
      is_all_or_nothing(old @game, @game, Set.of(plots)) and @state == :playing
    }
  }

  // A line that can't be read changes nothing, even if it begins with sell.
  claim if command.parse failed { identical(@game, old @game) }

  // Until the year ends, no other line takes or changes a tree.
  claim if not is_confirmed and not command.is_sale(line) and @game.year == (old @game).year {
    keeps_trees((old @game).wood, @game.wood)
  }

  // Nor does one cost anything, unless it adds a tree or a den.
  claim if not is_confirmed
      and not command.is_sale(line)
      and @game.year == (old @game).year
      and @game.balance() != (old @game).balance() {
    any plot: Plot { has_gained((old @game).wood, @game.wood, plot) }
  }

  // A year only ends at a next with enough to live on, or at a yes to ending it without.
  claim if @game.year != (old @game).year {
    (command.parse returned :next and (old @game).balance() >= living_cost)
      or (old @state == :confirming_ruin and command.is_yes(line))
  }

  // A year never ends without its survey being shown.
  claim every Game.end_year(_) returned survey { result.contains(survey.report()) }

  asked = replace(edit @state, :playing)
  notice = called_off(asked)
  order = command.parse(line) catch misread { return notice + misread.advice }
  match order {
    :yes if asked == :confirming_cut => @cut()
    :yes if asked == :confirming_ruin => @end_year()
    :no if asked != :playing => notice.trim_end()
    else => notice + @obey(order)
  }
}

spec fn has_gained(before: Wood, after: Wood, plot: Plot) -> Bool {
  (after.trees.has(plot) and not before.trees.has(plot))
    or (after.has_den(plot) and not before.has_den(plot))
}

table called_off(asked: State) -> Str {
  :confirming_cut   => "Nothing was cut, and the marks stay.\n"
  :confirming_ruin  => "The year goes on.\n"
  :playing or :over => ""
}

fn Session.obey(edit self, order: Command) -> Text {
  proved require @state == :playing

  match order {
    :map => @map()
    :dens => views.dens(@game.wood)
    :look(plot) => views.look(@game.wood, plot, @game.market)
    :reach(plot) => views.reach(@game.wood, plot)
    :route(from, to) => views.route(@game.wood, from, to)
    :mark(plots) => mark_each(edit @game, plots) + @marks()
    :unmark(plots) => try_each(plots, plot => @game.unmark(plot)) + @marks()
    :unmark_all => {
      @game.unmark_all()
      @marks()
    }
    :cut => @ask_to_cut()
    :sell(plots) => @sell(plots)
    :outlook(count) => outlook(@game, count)
    :cruise => cruise(@game)
    :yes | :no => "There's no question to answer."
    :plant(species, plots) => @plant(species, plots)
    :box(plot) => @hang_box(plot)
    :next => @ask_to_end_year()
    :rules => briefing.rules()
    :help => command.help
    :quit => {
      @state = :over
      "You leave the wood to the squirrels."
    }
  }
}

// Acts on each plot in turn, and returns a line for each one that was refused.
fn try_each(plots: [Plot], act: fn(Plot) fails Refusal) -> Text {
  var refusals = ""
  for plot in plots {
    act(plot) catch refusal { refusals.add("{refusal_line(plot, refusal)}\n") }
  }

  refusals
}

fn mark_each(edit game: Game, plots: [Plot]) -> Text {
  claim identical(game.wood, old game.wood)
    and game.balance() == (old game).balance()
    and game.market == old game.market
    and game.year == old game.year
  claim every plot: Plot {
    game.marked.has(plot)
      == ((old game).marked.has(plot)
        or (plots.has(plot) and game.wood.trees.has(plot) and game.wood.family_at(plot) is none))
  }

  claim result.is_empty() == plots.all(plot => game.marked.has(plot))
  claim if result.is_empty() and (old game).marked.is_empty() and plots.all_distinct(plot => plot) {
    game.marked.keys() == plots
  }

  try_each(plots, plot => game.mark(plot))
}

fn refusal_line(plot: Plot, refusal: Refusal) -> Text { "Not {plot}: {refusal.reason}." }

fn Session.marks(self) -> Text {
  if @game.marked.is_empty() { return "No trees are marked." }
  "{@game.marked.size.with_noun("tree")} marked, worth {dollars(@game.quote())}."
}

fn Session.ask_to_cut(edit self) -> Text {
  if @game.marked.is_empty() { return "Mark some trees first, as in: mark C4 D5" }
  @state = :confirming_cut
  cut_notice.question(@game)
}

fn Session.cut(edit self) -> Text {
  pay = @game.quote()
  @game.fell_marked()
  "Timber! The mill pays {dollars(pay)}, and you have {dollars(@game.cash())}."
}

fn Session.sell(edit self, plots: [Plot]) -> Text {
  proved require @state == :playing
  claim is_all_or_nothing(old @game, @game, Set.of(plots))
  claim every cut_notice.warning(_) returned found {
    if found is some(text) { result.contains(text) }
  }

  if not @game.marked.is_empty() { return still_marked }

  var trial = copy @game
  refusals = mark_each(edit trial, Set.of(plots).keys())
  if not refusals.is_empty() { return "{refusals}Nothing was sold." }
  prove every plot: Plot { trial.marked.has(plot) == plots.has(plot) }

  // An isolated den has to be named before the cut is confirmed, so a sale's yes comes too soon.
  if cut_notice.warning(trial) is some(warning) {
    return "{warning}\nNothing was sold.\nTo go ahead anyway, use mark and then cut."
  }

  offer = cut_notice.offer(trial)
  @game = trial
  "{offer}\n{@cut()}"
}

// Either nothing has changed, or just these trees have gone, and each was paid for.
spec fn is_all_or_nothing(before: Game, after: Game, named: Set<Plot>) -> Bool {
  if identical(after, before) { return true }
  after.balance() == before.balance() + before.value_of(named) and every plot: Plot {
    if named.has(plot) {
      before.wood.trees.has(plot) and not after.wood.trees.has(plot)
    } else {
      after.wood.trees.get(plot) == before.wood.trees.get(plot)
    }
  }
}

fn Session.plant(edit self, species: Species, plots: [Plot]) -> Text {
  had = @game.seedlings_left
  refusals = try_each(plots, plot => @game.plant(species, plot))
  planted = (had - @game.seedlings_left).with_noun(species.name)
  left = @game.seedlings_left.with_noun("seedling")
  "{refusals}Planted {planted}. You have {dollars(@game.cash())}, and {left} left this year."
}

fn Session.hang_box(edit self, plot: Plot) -> Text {
  @game.hang_box(plot) catch refusal { return refusal_line(plot, refusal) }
  "The box is up, and you have {dollars(@game.cash())}.\n{views.den_summary(@game.wood, plot)}"
}

fn Session.ask_to_end_year(edit self) -> Text {
  if not @game.marked.is_empty() { return still_marked }
  if @game.cash() >= living_cost { return @end_year() }
  @state = :confirming_ruin
  shortfall = dollars(living_cost - @game.cash())
  """
    You're {shortfall} short of a living. Unless windfall pays that, you'll lose.
    End the year anyway? (yes/no)
    """
}

fn Session.end_year(edit self) -> Text {
  proved require @game.marked.is_empty()

  report = @game.end_year().report()
  how = ending(@game) else return "{report}\n\n{@map()}"
  @state = :over
  "{report}\n\n{@drawing()}\n\n{farewell(@game, how)}"
}

fn Session.map(self) -> Text { "{@heading()}\n{@drawing()}\n{map.legend}" }

fn Session.heading(self) -> Text {
  thriving = thriving_families(@game.wood)
  money = "You have {dollars(@game.cash())}, and need {dollars(living_cost)} to live."
  market = "The mill pays {@game.market}% of its usual prices."
  """
    Year {@game.year} of {last_year}. Thriving families: {thriving}, for a goal of {goal_families}.
    {paragraph("", "{money} {market}")}
    """
}

fn Session.drawing(self) -> Text {
  map.draw(@game.wood, (plot, tree) => if @game.marked.has(plot) {
    'x'
  } else {
    map.den_badge(tree)
  })
}
