// Reads the options, and then passes lines between the terminal and a session.
import cli
import file_changes { Snapshot }
import io
import system
import terminal
import ./computer { Foresight }
import ./game_file { GameFile }
import ./map { Style }
import ./saved_game { BadLine, Header }
import ./session { Session }
import ./treaty { Estate }

// Nothing is written except a file whose name was free, and the game's own file.
claim never uses files except [files.read, io.save_new, GameFile.update]

// No file is ever replaced without a look at what it holds.
claim never uses files except [files.read, io.save_new, Snapshot.replace_if_unchanged]

// The River Is the Border: a duel for land beside a river that won't stay put.
// As you play, "save FILE" keeps the game in a file, and "undo" takes back a season.
data Options {
  seed: Int?,             // play this valley, and not a new one
  estate: Estate?,        // the estate that you own, which is south by default
  foresight: Foresight?,  // how many floods the computer looks ahead, which is 4 by default
  watch: Bool,            // let the computer play both estates
  resume: cli.File?,      // go on with a saved game
}
  where resume is none or (seed is none and estate is none and foresight is none and not watch),
    "--resume can't be used with --seed, --estate, --foresight or --watch"

Options is cli.Cli { estate as "--estate", resume as "--resume FILE" }

// Seeds are kept short, so that they're easy to type again.
const fresh_seed_count = 100_000

fn map_style() -> Style {
  if terminal.palette(:output) is :plain | :no_color { :plain } else { :colored }
}

fn print(lines: [Text]) {
  for line in lines { Console.print(line) }
}

fn play(take session: Session) {
  print(session.opening())
  var input = io.stdin()
  while not session.has_quit {
    line = input.read_line() else return

    // The line may name a file, so bytes that aren't UTF-8 have to be kept.
    print(session.respond(system.decode_file_name(line)))
  }
}

fn new_session(options: Options) -> Session {
  header = Header {
    seed: options.seed else Random.below(fresh_seed_count),
    player: options.estate else :south,
    foresight: options.foresight else 4,
  }

  Session.start(header, map_style())
}

fn resumed_session(name: Str) -> Session {
  (file, text) = GameFile.open(name, saved_game.bytes_worth_reading)
  Session.resume(saved_game.lines_of(text), file, map_style())
}

fn main() -> u8 {
  options = cli.read<Options>("river") catch e { return cli.report(e) }
  var session = if options.resume is some(file) {
    resumed_session(file.text()) catch e {
      problem: Text = match e {
        BadLine(bad) => "line {bad.number}: {bad.problem}"
        io.Error(failure) => "{failure.reason}"
      }

      return io.report(1, "river: {system.unquoted_line("{file.text()}: {problem}")}")
    }
  } else {
    new_session(options)
  }

  Console.print("THE RIVER IS THE BORDER (valley {session.chronicle.seed})")
  if options.watch {
    print(session.watch())
  } else {
    play(session) catch e { return io.report(1, "river: {e}") }
  }

  0
}
