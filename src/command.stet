// Reads a line that the player typed.
import ./computer { Foresight }
import ./grid { Field }
import ./terrain { Order, Work }

pub type Command =
  | give(Order?)  // This ends the season. With no order, the estate waits.
  | forecast(Order?)
  | hint
  | banks
  | look(Field)
  | map
  | past_map(Int)
  | changes
  | history
  | foresight
  | set_foresight(Foresight)
  | undo
  | save(Text)
  | rules
  | help
  | quit

pub table Mistake | message: Str {
  unknown         | "That isn't a command. Type help for the list."
  no_field        | "Name one field from A1 to R10, as in: dig F4"
  no_season       | "Give a season by its number, as in: map 3"
  no_file         | "Name a file, as in: save duel.txt"
  no_foresight    | "Give a number from 1 to 16, as in: foresight 2"
}

pub const help = """
  Each of these ends the season:
    reinforce F4      build a wall on your riverbank, for 2 timber (or r F4)
    clear F4          fell your trees, and get 3 timber (or c F4)
    dig F4            dig a ditch in your field, for 1 timber (or d F4)
    wait              do nothing (or w)
  These take no time:
    forecast          project the next four floods (or f)
    forecast dig F4   the same, supposing that you gave this order
    hint              ask what the computer would do in your place
    banks             list the fields that the next flood will wear (or b)
    look F4           describe a field (or l F4)
    map               show the valley
    map 3             show it after season 3, with that flood's gains and losses
    changes           map the gains and losses since the treaty was signed
    history           retell every season
    rules             explain the treaty and the river
    foresight         say how many floods the computer looks ahead
    foresight 2       change that, from this season on (1 to 16)
    undo              take back the last season (the verdict says how often you did)
    save duel.txt     keep the game in this file, which then stays up to date
                      (to go on with it later, start with --resume duel.txt)
    help, quit
  """

pub fn parse(line: Str) -> Command {
  lowered = line.lower_ascii()
  words = lowered.words().list()
  match words {
    ["forecast" | "f"] => :forecast(none)
    ["forecast" | "f", ..] => :forecast(parse_order(words[1..]))
    ["hint"] => :hint
    ["banks" | "b"] => :banks
    ["look" | "l", ..] => :look(parse_field(words[1..]))
    ["map" | "m"] => :map
    ["map" | "m", number] => :past_map(number.to_int() else fail Mistake.no_season)
    ["changes"] => :changes
    ["history"] => :history
    ["foresight"] => :foresight
    ["foresight", ..] => :set_foresight(parse_foresight(words[1..]))
    ["undo"] => :undo
    ["save"] => fail Mistake.no_file
    ["save", ..] => :save(line.trim()["save".size..].trim())
    ["rules"] => :rules
    ["help" | "h" | "?"] => :help
    ["quit" | "q"] => :quit
    else => :give(parse_order(words))
  }
}

// Returns the words that give this order.
pub fn order_text(order: Order?) -> Text {
  if order is some(given) { "{given.work.name} {given.field}" } else { "wait" }
}

pub fn parse_order(words: [Str]) -> Order? {
  if words is ["wait" | "w"] { return none }
  work: Work = match words {
    ["reinforce" | "r", ..] => :reinforce
    ["clear" | "c", ..] => :clear
    ["dig" | "d", ..] => :dig
    else => fail Mistake.unknown
  }

  Order { work, field: parse_field(words[1..]) }
}

fn parse_field(words: [Str]) -> Field {
  [name] = words else fail Mistake.no_field
  Field.parse(name) else fail Mistake.no_field
}

fn parse_foresight(words: [Str]) -> Foresight {
  [digits] = words else fail Mistake.no_foresight
  number = digits.to_int() else fail Mistake.no_foresight
  Foresight.of(number) else fail Mistake.no_foresight
}
