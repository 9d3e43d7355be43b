// The text of a game's file. It has no map, since the seed and the orders decide everything.
import ./chronicle { Chronicle }
import ./command
import ./computer { Foresight }
import ./game { Game, Orders, season_count }
import ./treaty { Estate }

const heading = "The River Is the Border, saved game 1"

pub const header_line_count = 5

// This is several times the longest game, so a longer file's first bad line is within it too.
pub const bytes_worth_reading = 4096

// How many seasons have been taken back.
pub type Undone = Int where 0 <= it

// What a file says before its seasons.
pub data Header { seed: Int, player: Estate, foresight: Foresight, undone: Undone = 0 }

// Lines are numbered from 1.
pub data BadLine { number: Int, problem: Text }

pub fn text(header: Header, seasons: [Orders]) -> Text {
  lines: List<Text> = [
    heading,
    "seed {header.seed}",
    "estate {header.player.name}",
    "foresight {header.foresight}",
    "undone {header.undone}",
  ]

  (lines + seasons.map(orders => season_line(orders))).join("\n") + "\n"
}

fn season_line(orders: Orders) -> Text {
  "{command.order_text(orders.north)}, {command.order_text(orders.south)}"
}

// Windows line endings and a missing last newline are fine, even together.
pub fn lines_of(text: Str) -> List<Str> { text.trim_suffix("\r").lines() }

pub fn parse_header(lines: [Str]) -> Header {
  claim if succeeds { lines.size >= header_line_count }

  if lines.first() != heading { fail expected(1, "\"{heading}\"") }
  seed = number_after("seed ", lines.get(1), Int.min_value(), Int.max_value())
    else fail expected(2, "seed and a number")
  player = Estate.all.first_where(estate => lines.get(2) == "estate {estate.name}")
    else fail expected(3, "estate north or estate south")
  foresight = number_after("foresight ", lines.get(3), 1, season_count)
    else fail expected(4, "foresight and a number from 1 to {season_count}")
  undone = number_after("undone ", lines.get(4), 0, Int.max_value())
    else fail expected(5, "undone and a number from 0 to {Int.max_value()}")
  Header { seed, player, foresight, undone }
}

// Plays the seasons after the header again as they're written, whatever the computer would have
// chosen. Fails at the first bad line.
pub fn replay(seed: Int, lines: [Str]) -> Chronicle {
  proved require lines.size >= header_line_count
  claim if succeeds {
    result.seed == seed
      and result.past.size == lines.size - header_line_count
      and every at in 0..result.past.size {
        parse_season(lines[header_line_count + at]) == result.past[at].orders
      }
  }

  var replayed = Chronicle(seed)
  for at in header_line_count..lines.size {
    invariant replayed.seed == seed and replayed.past.size == at - header_line_count
    invariant every done in 0..replayed.past.size {
      parse_season(lines[header_line_count + done]) == replayed.past[done].orders
    }

    orders = next_orders(replayed.game, lines[at], number: at + 1)
    _ = replayed.carry_out(orders)
  }

  replayed
}

// Reads a season's line, and fails unless the game can go on with its orders.
fn next_orders(game: Game, line: Str, number: Int) -> Orders {
  claim if succeeds {
    parse_season(line) == result
      and not game.is_over()
      and game.allows(:north, result.north)
      and game.allows(:south, result.south)
  }

  if game.is_over() { fail BadLine { number, problem: "the game is already over" } }
  orders =
    parse_season(line) else fail expected(number, "North's order and South's, as in: dig F4, wait")
  for estate in Estate.all {
    if not game.allows(estate, orders.of(estate)) {
      fail BadLine { number, problem: "{estate.title}'s order wasn't allowed in that season" }
    }
  }

  orders
}

// Returns none unless the line is just as the game would write it.
pub fn parse_season(line: Str) -> Orders? {
  (north_text, some(south_text)) = line.cut(',') else return none
  north = command.parse_order(north_text.words().list()) catch _ { return none }
  south = command.parse_order(south_text.words().list()) catch _ { return none }
  orders = Orders { north, south }
  if season_line(orders) == line { orders } else { none }
}

fn number_after(label: Str, line: Str?, low: Int, high: Int) -> Int? {
  digits = try line?.strip_prefix(label)
  number = try digits.to_int()
  if "{number}" == digits and low <= number <= high { number } else { none }
}

fn expected(number: Int, form: Str) -> BadLine { BadLine { number, problem: "expected {form}" } }
