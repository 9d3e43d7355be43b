test "an order can be written in full or by its first letter" (order: Order) {
  expect parse("{order.work.name} {order.field}") == :give(order)
  expect parse("  {order.work.name[..1].upper_ascii()}\t{order.field} ") == :give(order)
}

test "waiting is an order too" { expect parse(each("wait", "W")) == :give(none) }

test "a work needs one field in the valley" {
  expect parse(each("dig", "dig Z4", "dig F4 F5", "clear 4", "r F11")) fails :no_field
}

test "a season is a number" {
  expect parse(each("map F4", "m 99999999999999999999")) fails :no_season
}

test "other lines aren't commands" {
  expect parse(each("", "flood", "wait F4", "quit now", "undo 2", "F4")) fails :unknown
}

test "any order can be given or forecast by its text" (order: Order?) {
  expect parse(order_text(order)) == :give(order)
  expect parse("forecast {order_text(order)}") == :forecast(order)
}

test "a command's first letter does the same, and doesn't end the season" {
  line = each("forecast", "banks", "look F4", "map", "map 3", "help", "quit")
  short = "{line[..1]} {line.cut(' ').1 else ""}"
  expect parse(short) == parse(line)
  expect parse(short) is not :give(_)
}

test "a file's name is the rest of the line, trimmed, with its capitals and inner spaces" {
  expect parse(each("save Él  Duel.txt", " SAVE\t Él  Duel.txt \r")) == :save("Él  Duel.txt")
  expect parse("save save") == :save("save")
  expect parse(each("save", " Save  ")) fails :no_file
  expect parse("saved.txt") fails :unknown
}

test "foresight stands alone, or takes one number from 1 to 16" {
  expect parse(each("foresight", " Foresight \r")) == :foresight
  for number in 1..=16 {
    expect parse("FORESIGHT\t{number} ") == :set_foresight(number)
  }

  for two in ["02", "+2"] { expect parse("foresight {two}") == :set_foresight(2) }
  for rest in ["0", "17", "-1", "two", "2 3", "2.0", "2 floods", "99999999999999999999"] {
    expect parse("foresight {rest}") fails :no_foresight
  }

  expect parse("foresight2") fails :unknown
}
