// The conversation with the player: a line comes in, and some lines go out.
import random
import ./command { Command }
import ./landscape
import ./map
import ./views
import ./wood { Wood }

pub type Session { wood: Wood, pub readonly is_over: Bool = false }

pub fn Session.new(seed: u32) -> Session {
  var rng = random.new(seed)
  Session { wood: landscape.generate(edit rng) }
}

pub fn Session.opening(self) -> Text { "{@map()}\nType help for the commands." }

pub fn Session.respond(edit self, line: Str) -> Text {
  @obey(command.parse(line) catch misread { return misread.advice })
}

fn Session.obey(edit self, order: Command) -> Text {
  match order {
    :map => @map()
    :dens => views.dens(@wood)
    :look(plot) => views.look(@wood, plot)
    :reach(plot) => views.reach(@wood, plot)
    :route(from, to) => views.route(@wood, from, to)
    :help => command.help
    :quit => {
      @is_over = true
      "You leave the wood to the squirrels."
    }
  }
}

fn Session.map(self) -> Text {
  "{map.draw(@wood, (_, tree) => map.den_badge(tree))}\n{map.legend}"
}
