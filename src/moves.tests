// Lines that a player might type, other than `save` and `quit`, for tests that draw them at random.
import ./command
import ./computer { Foresight }
import ./session { Session, orders_allowed_in }

pub type Move =
  | wait
  | work(u8)  // This picks one of the orders that are allowed.
  | refused_order
  | undo
  | foresight(Foresight)
  | map
  | mistake
  | blank

pub fn Move.line_in(self, session: Session) -> Text {
  match self {
    :wait => "wait"
    :work(pick) => {
      allowed = orders_allowed_in(session)
      if allowed.is_empty() { return "wait" }
      command.order_text(allowed[Int(pick) % allowed.size])
    }
    :refused_order => "dig A1"
    :undo => "undo"
    :foresight(floods) => "foresight {floods}"
    :map => "map"
    :mistake => "quit now"
    :blank => " "
  }
}

// An order or an undo that's refused writes nothing, and only one that stands draws a map.
pub fn Move.should_write(self, answer: [Text]) -> Bool {
  match self {
    :wait | :work(_) | :undo => answer.any(line => line.contains("A   B   C"))
    :foresight(_) => true
    :refused_order | :map | :mistake | :blank => false
  }
}
