// Going on with a saved game, and refusing a bad file. The form of its lines is in
// saved_game.tests.
import server/scenarios { CommandResult, read_file, run_command, write_file }
import ./game { Orders }
import ./game_file { GameFile }
import ./grid { all_fields }
import ./main { ask, file_names, start_game, with_tool }
import ./moves { Move }
import ./sample_files { duel, duel_after }
import ./saved_game { BadLine, Header }
import ./session { Session, saved_text_of, seeded_session }
import ./terrain { Order, Work }
import ./treaty { Estate }

fn resumed(text: Str) -> Session {
  Session.resume(saved_game.lines_of(text), GameFile.unsaved())
}

test "a resumed game is the game that was left" (seed: Int, player: Estate, moves: [Move; 64]) {
  var session = seeded_session(seed, player, 1)
  for move in moves { _ = session.respond(move.line_in(session)) }
  expect resumed(saved_text_of(session)) == session
}

test "a resumed game opens as it stood, and goes on like one that was never stopped"
    with scenarios {
  with_tool(() => {
    write_file("My Duel.txt", duel)
    unstopped = start_game("--seed 194")
    for line in ["wait", "wait", "wait", "wait", "dig D5"] { _ = ask(unstopped, line) }

    game = start_game("--resume 'My Duel.txt'")
    opening = game.stdout()
    expect opening
      == "THE RIVER IS THE BORDER (valley 194)\n"
        + "You are South. Hold more fields than North when the treaty ends.\n\n"
        + ask(unstopped, "map")
    expect opening.contains("North has 92 fields and 4 timber. South has 88 fields and 3 timber.")
    expect opening.ends_with("Season 6 of 16. Your order, South? (or help)\n")
    expect ask(game, "look D4")
      == "D4 is South's, stranded across the water: silt, with a strength of 0.\n"
    for line in ["history", "changes", "map 3"] { expect ask(game, line) == ask(unstopped, line) }
    for _ in 0..11 { expect ask(game, "wait") == ask(unstopped, "wait") }

    verdict = "\nThe treaty has run its term. North wins by 112 fields to 68.\n"
    expect game.stdout().contains(verdict)
    expect read_file("My Duel.txt")?.count("\n") == 21
    expect run_command("--resume 'My Duel.txt'").stdout.contains(verdict)
  })
}

test "a file written by hand is replayed as written, and opening it doesn't rewrite it"
    with scenarios {
  with_tool(() => {
    by_hand = [
      "The River Is the Border, saved game 1",
      "seed 7",
      "estate north",
      "foresight 8",
      "undone 0",
      "clear B6, wait",
      "dig K6, reinforce L7",
      "wait, wait",
    ].join("\r\n") + each("\r\n", "")
    write_file("a.txt", by_hand)
    shown = run_command("--resume a.txt", input: "look L7\ndig A1\nquit\n").stdout
    expect shown.ends_with(
      [
        "North has 89 fields and 6 timber. South has 91 fields and 2 timber.",
        "Floods to come: high, low, high, great, great, low, high, great, ...",
        "Season 4 of 16. Your order, North? (or help)",
        "L7 is South's: loam and a wall, with a strength of 28.",
        "A1 is rock.\n",
      ].join("\n")
    )
    expect read_file("a.txt") == by_hand
    expect run_command("--resume a.txt", input: "undo\nundo\nundo\nclear B6\n").stdout
      .contains("North cleared the trees at B6. South built a wall at L7.")
  })
}

test "a new valley resumes by the number in its title, from each of its files" with scenarios {
  with_tool(() => {
    input = "save a.txt\nsave nowhere/b.txt\nwait\nsave b.txt\nwait\n"
    title = copy run_command("", input: input).stdout.lines()[0]
    for (name, season) in [("a.txt", 2), ("b.txt", 3)] {
      shown = run_command("--resume {name}", input: "save {name}\n").stdout
      expect shown.starts_with("{title}\n")
      expect shown.ends_with(
        "Season {season} of 16. Your order, South? (or help)\nSaved to {name}.\n"
      )
    }
  })
}

test "the lowest and highest seeds can be played, saved and resumed" with scenarios {
  with_tool(() => {
    (seed, score) = each(
      ("-9223372036854775808", "113 fields to 67"),
      ("9223372036854775807", "117 fields to 63"),
    )

    played = run_command("--seed {seed}", input: "save a.txt\n" + "wait\n".repeat(16))
    for result in [played, run_command("--resume a.txt")] {
      expect result.stdout.starts_with("THE RIVER IS THE BORDER (valley {seed})\n")
      expect result.stdout.contains("\nThe treaty has run its term. North wins by {score}.\n")
    }
  })
}

test "a file that has lost whole seasons from its end resumes as an earlier game" with scenarios {
  with_tool(() => {
    _ = run_command("--seed 194", input: "save a.txt\n" + "wait\n".repeat(4) + "quit\n")
    whole = read_file("a.txt") else panic("it was saved")
    expect whole.lines().size == 9
    write_file("a.txt", whole.lines()[..7].join("\n") + "\n")

    result = run_command("--resume a.txt")
    expect result.exit_code == 0 and result.stderr == ""
    expect result.stdout.lines().last_items(3) == [
      "North has 91 fields and 0 timber. South has 89 fields and 4 timber.",
      "Floods to come: high, low, high, high, high, low, ...",
      "Season 3 of 16. Your order, South? (or help)",
    ]

    // It opens just like a game that was left there, so it has no warning.
    _ = run_command("--seed 194", input: "save b.txt\nwait\nwait\n")
    expect result == run_command("--resume b.txt")
  })
}

test "a file's order is refused exactly when the player's would be, for either estate" {
  (estate, work) = (each(Estate.all), each(Work.all))
  before = seeded_session(194, waits: 2)
  header = Header { seed: 194, player: :south, foresight: 4 }
  for field in all_fields.filter(field => field.column < 4) {
    orders = Orders.only(estate, Order { work, field })
    text = saved_game.text(header, before.chronicle.orders() + [orders])
    if before.game().refusal(estate, Order { work, field }) is none {
      expect resumed(text).game() == before.game().after(orders)
    } else {
      expect resumed(text) fails BadLine { number: 8, .. }
    }
  }
}

test "the first bad line is the one that's named, whatever is wrong with later ones" {
  start = saved_text_of(seeded_session(194, waits: 1))
  faults = ["wait, dig M4\n", "nonsense\n", "\n"]
  expect resumed(start + each(faults) + each(faults) + "wait, wait\n".repeat(20)) fails BadLine {
    number: 7,
    ..,
  }
}

test "a bad file is refused with its first bad line, and left alone" with scenarios {
  with_tool(() => {
    (number, text) = each(
      (8, duel.replace("clear B2, wait", "reinforce N5, wait")),
      (6, duel.replace("reinforce M4, wait", "wait, dig M4")),
      (4, duel.replace("foresight 4", "foresight 17")),
      (5, duel.replace("undone 0", "undone -1")),
      (4, duel.lines()[..3].join("\n") + "\n"),
      (1, ""),
      (22, duel_after(0) + "wait, wait\n".repeat(17)),
      (22, duel_after(0) + "wait, wait\n".repeat(1000)),
      (11, duel + "\n"),
      (11, duel + "wait, wait" + " ".repeat(5000)),
    )

    write_file("My Duel.txt", text)
    result = run_command("--resume 'My Duel.txt'", input: "wait\n")
    expect result.exit_code == 1 and result.stdout == "" and result.stderr.count("\n") == 1
    expect result.stderr.starts_with("river: My Duel.txt: line {number}: ")
    expect read_file("My Duel.txt") == text
  })
}

test "a bad file's message says what's wrong with the line" with scenarios {
  with_tool(() => {
    start = duel_after(0)
    (text, problem) = each(
      (start + "wait, dig M4\n", "line 6: South's order wasn't allowed in that season"),
      (start + "dig f4, wait\n", "line 6: expected North's order and South's, as in: dig F4, wait"),
      (start + "wait, wait\n".repeat(17), "line 22: the game is already over"),
      (start.replace("south", "east"), "line 3: expected estate north or estate south"),
      (
        start.replace("foresight 4", "foresight 17"),
        "line 4: expected foresight and a number from 1 to 16",
      ),
    )

    write_file("a.txt", text)
    expect run_command("--resume a.txt")
      == CommandResult { exit_code: 1, stderr: "river: a.txt: {problem}\n" }
  })
}

test "a byte that isn't text spoils its own line" with scenarios {
  with_tool(() => {
    write_file("a.txt", concat([duel_after(1), [u8(0xff)], "wait, wait\n"]))
    expect run_command("--resume a.txt").stderr.starts_with("river: a.txt: line 7: ")
  })
}

test "a file that can't be read is named with the reason, and isn't created" with scenarios {
  with_tool(() => {
    expect run_command("--resume a.txt", input: "wait\n")
      == CommandResult { exit_code: 1, stderr: "river: a.txt: no such file or folder\n" }
    expect file_names() == []
  })
}

test "--resume takes no other option, even one that agrees with the file" with scenarios {
  with_tool(() => {
    write_file("a.txt", duel)
    other = each("--seed 194", "--estate south", "--foresight 4", "--watch")
    result = run_command("--resume a.txt {other}", input: "wait\n")
    expect result.exit_code == 2 and result.stdout == "" and read_file("a.txt") == duel
  })
}
