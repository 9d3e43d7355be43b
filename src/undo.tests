// Taking seasons back, and the count of those.
import server/scenarios { read_file, run_command, write_file }
import ./command
import ./computer
import ./main { ask, file_names, has_in_order, start_game, with_tool }
import ./sample_files { duel, duel_after }
import ./session { Session, on_straight_river, seeded_session, with_undone }
import ./treaty { Estate }

test "undo gives the game before each season in turn, and what map showed then" {
  player = each(Estate.all)
  var session = seeded_session(each(38, 194), player, 2), earlier = List<Session>()
  while not session.game().is_over() {
    earlier.push(session)
    _ = session.respond(command.order_text(computer.choose(session.game(), player, 1)))
  }

  for season in reverse 1..=16 {
    var before = copy earlier[season - 1]
    expect session.respond("undo") == ["Season {season} is taken back."] + before.respond("map")
    expect session == with_undone(before, 17 - season)
  }

  expect session.respond("undo") == ["There's nothing to take back."]
  expect session == with_undone(earlier[0], 16)
}

test "undo takes back a cutoff, and the computer repeats its order whatever the player does" {
  var session = seeded_session(194, waits: 4)
  history = session.respond("history")
  expect session.respond("dig D5").has("North cleared the trees at F6. South dug a ditch at D5.")
  expect session.respond("undo")[0] == "Season 5 is taken back."
  expect session.respond("look D5") == ["D5 is South's: sand, with a strength of 15."]
  expect session.respond("map 5") == ["There are maps for seasons 0 to 4."]
  expect session.respond("history") == history
  expect session.respond("reinforce N8")
    .has("North cleared the trees at F6. South built a wall at N8.")
}

test "the verdict counts the undos that succeeded, even in a draw" {
  (undos, ending) = each((0, ""), (1, " You took back 1 season."), (2, " You took back 2 seasons."))
  var session = on_straight_river()
  _ = session.respond("undo")
  for _ in 0..undos {
    for line in ["wait", "undo", "undo"] { _ = session.respond(line) }
  }

  for _ in 0..15 { _ = session.respond("wait") }
  for line in ["wait", "map"] {
    expect session.respond(line).has("The treaty has run its term, and it's a draw.{ending}")
  }
}

test "an undo that couldn't be counted is refused" {
  var session = with_undone(seeded_session(7, waits: 2), Int.max_value() - 1)
  expect session.respond("undo")[0] == "Season 2 is taken back."
  before = session
  expect session.respond("undo") == ["No more undos can be counted."]
  expect session == before
}

test "seasons can be taken back after the end, and a game that's never saved writes nothing"
    with scenarios {
  with_tool(() => {
    game = "wait\n".repeat(4) + "dig D5\n" + "wait\n".repeat(11)
    result = run_command("--seed 194", input: "undo\n{game}undo\nundo\nwait\nwait\n")
    expect has_in_order(result.stdout, [
      "\nThere's nothing to take back.\n",
      "\nThe treaty has run its term. North wins by 112 fields to 68.\n",
      "\nSeason 16 is taken back.\n",
      "\nSeason 15 is taken back.\n",
      "\nThe treaty has run its term. North wins by 112 fields to 68. You took back 2 seasons.\n",
    ])
    expect file_names() == []
  })
}

test "undo reaches back past a resume, and its count is kept in the file" with scenarios {
  with_tool(() => {
    write_file("a.txt", duel)
    game = start_game("--resume a.txt")
    answer = ask(game, "undo")
    expect answer.starts_with("Season 5 is taken back.\n")
    expect answer.contains("North has 92 fields and 1 timber. South has 88 fields and 4 timber.")
    expect ask(game, "look D5") == "D5 is South's: sand, with a strength of 15.\n"
    expect ask(game, "map 5") == "There are maps for seasons 0 to 4.\n"
    expect read_file("a.txt") == duel_after(4).replace("undone 0", "undone 1")
    expect has_in_order(ask(game, "reinforce N8"), [
      "North cleared the trees at F6. South built a wall at N8.",
      "North gains D4",
    ])

    game.type_text("quit\n")
    expect game.wait_for_exit(1s) == 0
    expect run_command("--resume a.txt", input: "wait\n".repeat(11)).stdout.contains(
      "\nThe treaty has run its term. North wins by 109 fields to 71. You took back 1 season.\n"
    )
  })
}
