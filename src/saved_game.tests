import ./samples { order_to }

test "any header and orders read back as they were written" (
  header: Header,
  seasons: List<Orders>,
) {
  written = text(header, seasons)
  for form in [written, written.replace("\n", "\r\n"), "\u{feff}{written}"] {
    for ended in [form, form.trim_suffix("\n"), form.trim_end()] {
      lines = lines_of(ended)
      expect parse_header(lines) == header
      expect lines[header_line_count..].map(line => parse_season(line))
        == seasons.map(orders => some(orders))
    }
  }
}

test "a season's line has to be spelled as the game spells it" {
  expect parse_season("dig F4, wait") == Orders { north: order_to(:dig, "F4") }
  for order in [
    "d F4", "dig f4", "Dig F4", "dig F04", "dig  F4", "dig S4", "w", "undo", "", "wait ",
  ] {
    expect parse_season("{order}, wait") is none and parse_season("wait, {order}") is none
  }

  expect parse_season(each("", "wait", "wait,wait", " wait, wait", "wait, wait, wait")) is none
}

test "a header is refused at a line that's missing, out of form or out of range" {
  (number, line) = each(
    (1, "The River Is the Border, saved game 2"),
    (2, "seed"),
    (2, "seed 07"),
    (2, "seed +7"),
    (2, "seed 9223372036854775808"),
    (3, "estate east"),
    (3, "estate South"),
    (3, "foresight 4"),
    (4, "foresight 0"),
    (4, "foresight 17"),
    (5, "undone -1"),
    (5, "undone 0 "),
    (5, "undone 9223372036854775808"),
  )

  written = text(Header { seed: 7, player: :south, foresight: 4 }, [])
  var lines = lines_of(written)
  lines[number - 1] = line
  for damaged in [lines[..], lines[..number - 1]] {
    expect parse_header(damaged) fails BadLine { number: found, .. } and found == number
  }
}

test "the longest game is well within what's read" {
  header = Header { seed: Int.min_value(), player: :south, foresight: 16, undone: Int.max_value() }
  longest = order_to(:reinforce, "R10")
  written = text(header, [Orders { north: longest, south: longest }; season_count])
  expect parse_header(lines_of(written)) == header
  expect 2 * written.replace("\n", "\r\n").size < bytes_worth_reading
}
