// The text of a game's file. It has no map, since the seed and the orders decide everything.
import ./command
import ./computer { Foresight }
import ./game { Orders }
import ./treaty { Estate }

const heading = "The River Is the Border, saved game 1"

// How many seasons have been taken back.
pub type Undone = Int where 0 <= it

// What a file says before its seasons.
pub data Header { seed: Int, player: Estate, foresight: Foresight, undone: Undone = 0 }

pub fn text(header: Header, seasons: [Orders]) -> Text {
  lines: List<Text> = [
    heading,
    "seed {header.seed}",
    "estate {header.player.name}",
    "foresight {header.foresight}",
    "undone {header.undone}",
  ]

  (lines + seasons.map(orders => season_line(orders))).join("\n") + "\n"
}

fn season_line(orders: Orders) -> Text {
  "{command.order_text(orders.north)}, {command.order_text(orders.south)}"
}
