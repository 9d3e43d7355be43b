// Reads the options, and then passes lines between the terminal and a session.
import cli
import io
import terminal
import ./computer { Foresight }
import ./map { Style }
import ./session { Session }
import ./survey
import ./treaty { Estate }

// The River Is the Border: a duel for land beside a river that won't stay put.
data Options {
  seed: Int?,                // play this valley, and not a new one
  estate: Estate = :south,   // the estate that you own
  foresight: Foresight = 4,  // how many floods the computer looks ahead
  watch: Bool,               // let the computer play both estates
}

Options is cli.Cli { estate as "--estate" }

// Seeds are kept short, so that they're easy to type again.
const fresh_seed_count = 100_000

fn map_style() -> Style {
  if terminal.palette(:output) is :plain | :no_color { :plain } else { :colored }
}

fn print(lines: [Text]) {
  for line in lines { Console.print(line) }
}

fn play(take session: Session) {
  print(session.opening())
  var input = io.stdin()
  while not session.has_quit {
    line = input.read_line() else return
    print(session.respond(line.utf8_lossy()))
  }
}

fn main() -> u8 {
  options = cli.read<Options>("river") catch e { return cli.report(e) }
  seed = options.seed else Random.below(fresh_seed_count)
  Console.print("THE RIVER IS THE BORDER (valley {seed})")
  var session = Session.new(survey.new_game(seed), options.estate, options.foresight, map_style())
  if options.watch {
    print(session.watch())
  } else {
    play(session) catch e { return io.report(1, "river: {e}") }
  }

  0
}
