// What `save` does, how the file keeps up with the game, and what the player is told of a failed
// write.
import system { FakeDisk }
import server/scenarios { read_file, run_command, write_file }
import ./game { SeasonsPlayed }
import ./main { ask, file_names, has_in_order, start_game, with_tool }
import ./moves { Move }
import ./sample_files { duel, duel_after, game_with_its_folder_away }

test "a saved game's file keeps up with it, even if the program is killed" with scenarios {
  with_tool(() => {
    game = start_game("--seed 194")
    for _ in 0..2 { _ = ask(game, "wait") }
    expect ask(game, "save") == "Name a file, as in: save duel.txt\n"
    expect ask(game, "save My Duel.txt") == "Saved to My Duel.txt.\n"
    expect read_file("My Duel.txt") == duel_after(2)
    for line in ["wait", "wait", "dig D5"] { _ = ask(game, line) }
    game.signal(:kill)
    expect read_file("My Duel.txt") == duel
    expect file_names() == ["My Duel.txt"]
  })
}

test "a game can be saved after its end, and an undo is saved too" with scenarios {
  with_tool(() => {
    game = start_game("--seed -3 --estate north --foresight 1")
    for _ in 0..16 { _ = ask(game, "wait") }
    expect ask(game, "save a.txt") == "Saved to a.txt.\n"
    whole = read_file("a.txt") else panic("it was saved")
    expect whole.contains("\nseed -3\nestate north\nforesight 1\nundone 0\nwait, ")
    expect whole.lines().size == 21

    _ = ask(game, "undo")
    expect read_file("a.txt")
      == whole.lines()[..20].join("\n").replace("undone 0", "undone 1") + "\n"
  })
}

test "a new foresight is in the file by the time it's answered, and is resumed" with scenarios {
  with_tool(() => {
    game = start_game("--seed 194")
    for _ in 0..4 { _ = ask(game, "wait") }
    for line in ["save a.txt", "foresight 2"] { _ = ask(game, line) }
    game.signal(:kill)
    expect read_file("a.txt") == duel_after(4).replace("foresight 4", "foresight 2")

    resumed = start_game("--resume a.txt")
    expect ask(resumed, "foresight") == "North looks 2 floods ahead.\n"
    expect ask(resumed, "wait").contains("North cleared the trees at E2. South waited.")
  })
}

test "a refused or failed save changes no file, and a new name leaves the old file" with scenarios {
  with_tool(() => {
    write_file("notes.txt", "my notes")
    game = start_game("--seed 194")
    refusal = "notes.txt already exists. Choose another name.\n"
    expect ask(game, "save notes.txt") == refusal
    for _ in 0..2 { expect ask(game, "save a.txt") == "Saved to a.txt.\n" }
    expect ask(game, "save notes.txt") == refusal
    expect ask(game, "save ./a.txt") == "./a.txt already exists. Choose another name.\n"
    expect ask(game, "save nowhere/b.txt")
      == "Couldn't save to nowhere/b.txt: no such file or folder.\n"

    for line in ["wait", "save b.txt", "wait"] { _ = ask(game, line) }
    expect ask(game, "save a.txt") == "a.txt already exists. Choose another name.\n"
    expect read_file("a.txt") == duel_after(1) and read_file("b.txt") == duel_after(2)
    expect read_file("notes.txt") == "my notes"
    expect file_names() == ["a.txt", "b.txt", "notes.txt"]
  })
}

test "a failed write is told above the prompt, and the next season tries again" with scenarios {
  with_tool(() => {
    (game, unsaved) = (start_game("--seed 194"), start_game("--seed 194"))
    write_file("notes.txt", "my notes")
    _ = ask(game, "save a.txt")
    scenarios.set_disk_fault(:full)
    warning = "Couldn't save to a.txt: the disk is full.\n"
    for line in ["wait", "undo", "wait"] {
      usual = ask(unsaved, line)
      prompt = "{usual.lines().last_items(1)[0]}\n"
      expect ask(game, line) == usual.trim_suffix(prompt) + warning + prompt
    }

    for line in ["map", "dig A1"] { expect ask(game, line) == ask(unsaved, line) }
    expect ask(game, "save a.txt") == warning
    expect ask(game, "save notes.txt") == "notes.txt already exists. Choose another name.\n"
    expect read_file("a.txt") == duel_after(0)

    scenarios.set_disk_fault(:ok)
    expect ask(game, "wait") == ask(unsaved, "wait")
    expect read_file("a.txt") == duel_after(2).replace("undone 0", "undone 1")
  })
}

test "a failed write is told just above the prompt, or the game's last line"
    with Fs, Disk, FileInfo, FileControl = FakeDisk.new() {
  var game = game_with_its_folder_away()
  warning = "Couldn't save to keep/a.txt: no such file or folder."
  first = game.respond("wait")
  expect first.count(line => line == warning) == 1
  expect first.last_items(3) == [
    "Floods to come: great, high, low, high, high, high, ...",
    warning,
    "Season 2 of 16. Your order, South? (or help)",
  ]

  for _ in 0..14 { _ = game.respond("wait") }
  expect game.respond("wait").last_items(3) == [
    "The treaty has run its term. North wins by 111 fields to 69.",
    warning,
    "The game is over. Type changes, history, map 3 or quit.",
  ]

  undone = game.respond("undo")
  expect undone[0] == "Season 16 is taken back."
  expect undone.last_items(2) == [warning, "Season 16 of 16. Your order, South? (or help)"]
}

test "every failed write is told once, in the last three lines of an answer that's otherwise as usual" (
  seasons: SeasonsPlayed,
  moves: [Move; 14],
) with Fs, Disk, FileInfo, FileControl = FakeDisk.new() {
  set_time_limit(120s)
  var game = game_with_its_folder_away(), unsaved = seeded_session(194)
  warning = "Couldn't save to keep/a.txt: no such file or folder."
  for move in List.filled(seasons, Move.wait) + moves {
    typed = move.line_in(game)
    (answer, usual) = (game.respond(typed), unsaved.respond(typed))
    if move.should_write(usual) {
      expect answer.last_items(3).has(warning) and answer.last() == usual.last()
      expect answer.size == usual.size + 1 and answer.filter(line => line != warning) == usual
    } else {
      expect answer == usual
    }
  }
}

test "only a foresight that's set is written, and it stands if that fails" with scenarios {
  with_tool(() => {
    game = start_game("--seed 194")
    _ = ask(game, "save a.txt")
    scenarios.set_disk_fault(:full)
    warning = "Couldn't save to a.txt: the disk is full.\n"
    expect ask(game, "foresight 7")
      .starts_with("{warning}North now looks 7 floods ahead.\nFloods to come: ")
    expect ask(game, "foresight 1") == "{warning}North now looks 1 flood ahead.\n"

    scenarios.set_disk_fault(:ok)
    expect ask(game, "foresight") == "North looks 1 flood ahead.\n"
    _ = ask(game, "foresight 17")
    expect read_file("a.txt") == duel_after(0)
    expect ask(game, "foresight 1") == "North now looks 1 flood ahead.\n"
    expect read_file("a.txt") == duel_after(0).replace("foresight 4", "foresight 1")
  })
}

test "whatever fails, the file has a whole game, and no older than the last one saved"
    with scenarios {
  with_tool(() => {
    write_file("notes.txt", "my notes")
    var shown = ""
    simulate(() => {
      shown = run_command("--seed 194", input: "save notes.txt\nsave a.txt\nwait\nundo\n").stdout
    })

    // The file before the save, and after it, the season and the undo.
    stages: List<Text?> = [
      none,
      duel_after(0),
      duel_after(1),
      duel_after(0).replace("undone 0", "undone 1"),
    ]
    stage = stages.find(read_file("a.txt")) else panic("the file isn't a whole game")
    if shown.contains("Saved to a.txt.") {
      expect stage >= 1

      // A prompt that comes straight after the floods has no warning above it.
      expect stage >= 2 or not shown.contains(", ...\nSeason 2 of 16.")
      expect stage == 3 or not has_in_order(shown, ["is taken back.", ", ...\nSeason 1 of 16."])
    }

    expect read_file("notes.txt") == "my notes"
  })
}

test "whatever fails, the file has the old foresight or the new, and the new if nothing was said"
    with scenarios {
  with_tool(() => {
    write_file("a.txt", duel)
    var shown = ""
    simulate(() => {
      shown = run_command("--resume a.txt", input: "foresight 2\n").stdout
    })

    is_changed = read_file("a.txt") == duel.replace("foresight 4", "foresight 2")
    expect is_changed or read_file("a.txt") == duel
    expect is_changed or not shown.contains("(or help)\nNorth now looks 2 floods ahead.")
  })
}
