// Reads a line that the player typed.
import ./grid { Field }
import ./terrain { Order, Work }

pub type Command =
  | give(Order?)  // This ends the season. With no order, the estate waits.
  | map
  | rules
  | help
  | quit

pub table Mistake | message: Str {
  unknown         | "That isn't a command. Type help for the list."
  no_field        | "Name one field from A1 to R10, as in: dig F4"
}

pub const help = """
  Each of these ends the season:
    reinforce F4    build a wall on your riverbank, for 2 timber (or r F4)
    clear F4        fell your trees, and get 3 timber (or c F4)
    dig F4          dig a ditch in your field, for 1 timber (or d F4)
    wait            do nothing (or w)
  These take no time:
    map             show the valley
    rules           explain the treaty and the river
    help, quit
  """

pub fn parse(line: Str) -> Command {
  lowered = line.lower_ascii()
  words = lowered.words().list()
  match words {
    ["map" | "m"] => :map
    ["rules"] => :rules
    ["help" | "h" | "?"] => :help
    ["quit" | "q"] => :quit
    else => :give(parse_order(words))
  }
}

fn parse_order(words: [Str]) -> Order? {
  if words is ["wait" | "w"] { return none }
  work: Work = match words {
    ["reinforce" | "r", ..] => :reinforce
    ["clear" | "c", ..] => :clear
    ["dig" | "d", ..] => :dig
    else => fail Mistake.unknown
  }

  Order { work, field: parse_field(words[1..]) }
}

fn parse_field(words: [Str]) -> Field {
  [name] = words else fail Mistake.no_field
  Field.parse(name) else fail Mistake.no_field
}
