// Reads the options, and then passes lines between the terminal and a session.
import cli
import io
import system
import terminal
import ./computer { Foresight }
import ./map { Style }
import ./saved_game { Header }
import ./session { Session }
import ./treaty { Estate }

// The River Is the Border: a duel for land beside a river that won't stay put.
data Options {
  seed: Int?,                // play this valley, and not a new one
  estate: Estate = :south,   // the estate that you own
  foresight: Foresight = 4,  // how many floods the computer looks ahead
  watch: Bool,               // let the computer play both estates
}

Options is cli.Cli { estate as "--estate" }

// Seeds are kept short, so that they're easy to type again.
const fresh_seed_count = 100_000

fn map_style() -> Style {
  if terminal.palette(:output) is :plain | :no_color { :plain } else { :colored }
}

fn print(lines: [Text]) {
  for line in lines { Console.print(line) }
}

fn play(take session: Session) {
  print(session.opening())
  var input = io.stdin()
  while not session.has_quit {
    line = input.read_line() else return

    // The line may name a file, so bytes that aren't UTF-8 have to be kept.
    print(session.respond(system.decode_file_name(line)))
  }
}

fn main() -> u8 {
  options = cli.read<Options>("river") catch e { return cli.report(e) }
  seed = options.seed else Random.below(fresh_seed_count)
  Console.print("THE RIVER IS THE BORDER (valley {seed})")
  var session = Session.start(
    Header { seed, player: options.estate, foresight: options.foresight },
    map_style(),
  )
  if options.watch {
    print(session.watch())
  } else {
    play(session) catch e { return io.report(1, "river: {e}") }
  }

  0
}
