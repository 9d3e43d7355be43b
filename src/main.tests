// Options, input and output. These run the real main on a simulated machine, and so does any other
// test that calls with_tool.
import server/scenarios {
  HostProcess, becomes_true, main_host, read_file, run_command, start_command, write_file,
}
import ./sample_files { duel, duel_after }
import ./session { seeded_session }

pub fn with_tool(scene: fn()) { scenarios.run(main, autostart: false, scene) }

// Starts a game, and waits for its first prompt.
pub fn start_game(arguments: Str) -> HostProcess {
  game = start_command(arguments)
  expect becomes_true(1s, () => game.stdout().ends_with("(or help)\n"))
  game
}

// Types a line, and returns its answer.
pub fn ask(game: HostProcess, line: Str) -> Text {
  seen = game.stdout().size
  game.type_text("{line}\n")
  expect becomes_true(1s, () => game.stdout().size > seen)
  game.stdout()[seen..]
}

pub fn file_names() -> List<Text> {
  main_host().edit_disk((edit disk) => disk.files.keys().sorted())
}

// Whether the text has each of these, one after another.
pub fn has_in_order(text: Str, parts: [Str]) -> Bool {
  [first, ..] = parts else return true
  text.cut_text(first).1 is some(rest) and has_in_order(rest, parts[1..])
}

test "a whole game ends with a verdict, and its seed repeats it" with scenarios {
  with_tool(() => {
    input = "wait\n".repeat(16)
    result = run_command("--seed 7 --foresight 2", input: input)
    expect result.exit_code == 0 and result.stderr == ""
    expect result.stdout.starts_with("THE RIVER IS THE BORDER (valley 7)\nYou are South.")
    expect result.stdout.contains("The treaty has run its term. North wins by ")
    expect run_command("--seed 7 --foresight 2", input: input) == result
  })
}

test "a wrong option is refused" with scenarios {
  with_tool(() => {
    result = run_command(each("--foresight 0", "--foresight 17", "--estate east", "--seed x"))
    expect result.exit_code == 2 and result.stdout == ""
  })
}

test "a watched game needs no input, and is the same game from either bank" with scenarios {
  with_tool(() => {
    endings = ["north", "south"].map(estate => {
      result = run_command("--seed 7 --foresight 2 --watch --estate {estate}")
      expect result.exit_code == 0
      expect result.stdout.count("flood of season") == 16
      result.stdout.lines().last_items(4).join("\n")
    })

    expect endings[0].contains("The treaty has run its term")
    expect endings[0] == endings[1]
  })
}

fn watched(seed: Int, estate: Estate, foresight: Foresight) -> Text {
  var session = seeded_session(seed, estate, foresight)
  lines = session.watch().join("\n")
  "THE RIVER IS THE BORDER (valley {seed})\n{lines}\n"
}

test "the options reach the game, and the foresight is 4 unless it's given" with scenarios {
  with_tool(() => {
    var games = Set<Text>()
    for foresight in [1, 3, 4, 16] {
      game = run_command("--seed 7 --watch --estate north --foresight {foresight}").stdout
      expect game == watched(7, :north, foresight)
      games.add(game)
    }

    expect games.size == 4
    expect run_command("--seed 7 --watch").stdout == watched(7, :south, 4)
  })
}

test "a new valley can be played again by the seed in its title" with scenarios {
  with_tool(() => {
    openings = List.filled_by(3, _ => run_command("").stdout)
    expect Set.of(openings).size > 1
    for opening in openings {
      seed = opening.lines()[0].trim_prefix("THE RIVER IS THE BORDER (valley ").trim_suffix(")")
      expect run_command("--seed {seed}").stdout == opening
    }
  })
}

test "maps are colored only on a terminal, and not if NO_COLOR is set" with scenarios {
  with_tool(() => {
    has_terminal = each(true, false)
    setting = each("", "NO_COLOR=1")
    result = run_command("{setting} --seed 7 --watch --foresight 1", has_terminal: has_terminal)
    expect result.exit_code == 0
    expect result.stdout.contains("\u{1b}[") == (has_terminal and setting == "")
  })
}

test "the opening in README.md can be played" with scenarios {
  with_tool(() => {
    shown =
      run_command("--seed 7", input: "banks\nforecast reinforce L7\nreinforce L7\nchanges\n").stdout
    expect shown.contains("Floods to come: great, high, great, high, low, high, ...")
    expect shown.contains("  L7     South  loam               26     9\n")
    expect shown.contains("  South gains G4 H4 M6.\nYou would hold 93 fields")
    expect shown.contains("South built a wall at L7.")
  })
}

test "a saved game's file keeps up with it, even if the program is killed" with scenarios {
  with_tool(() => {
    game = start_game("--seed 194")
    for _ in 0..2 { _ = ask(game, "wait") }
    expect ask(game, "save") == "Name a file, as in: save duel.txt\n"
    expect ask(game, "save My Duel.txt") == "Saved to My Duel.txt.\n"
    expect read_file("My Duel.txt") == duel_after(2)
    for line in ["wait", "wait", "dig D5"] { _ = ask(game, line) }
    game.signal(:kill)
    expect read_file("My Duel.txt") == duel
    expect file_names() == ["My Duel.txt"]
  })
}

test "a game can be saved after its end, and an undo is saved too" with scenarios {
  with_tool(() => {
    game = start_game("--seed -3 --estate north --foresight 1")
    for _ in 0..16 { _ = ask(game, "wait") }
    expect ask(game, "save a.txt") == "Saved to a.txt.\n"
    whole = read_file("a.txt") else panic("it was saved")
    expect whole.contains("\nseed -3\nestate north\nforesight 1\nundone 0\nwait, ")
    expect whole.lines().size == 21

    _ = ask(game, "undo")
    expect read_file("a.txt")
      == whole.lines()[..20].join("\n").replace("undone 0", "undone 1") + "\n"
  })
}

test "a refused or failed save changes no file, and a new name leaves the old file" with scenarios {
  with_tool(() => {
    write_file("notes.txt", "my notes")
    game = start_game("--seed 194")
    refusal = "notes.txt already exists. Choose another name.\n"
    expect ask(game, "save notes.txt") == refusal
    for _ in 0..2 { expect ask(game, "save a.txt") == "Saved to a.txt.\n" }
    expect ask(game, "save notes.txt") == refusal
    expect ask(game, "save ./a.txt") == "./a.txt already exists. Choose another name.\n"
    expect ask(game, "save nowhere/b.txt")
      == "Couldn't save to nowhere/b.txt: no such file or folder.\n"

    for line in ["wait", "save b.txt", "wait"] { _ = ask(game, line) }
    expect ask(game, "save a.txt") == "a.txt already exists. Choose another name.\n"
    expect read_file("a.txt") == duel_after(1) and read_file("b.txt") == duel_after(2)
    expect read_file("notes.txt") == "my notes"
    expect file_names() == ["a.txt", "b.txt", "notes.txt"]
  })
}

test "a failed write is told above the prompt, and the next season tries again" with scenarios {
  with_tool(() => {
    (game, unsaved) = (start_game("--seed 194"), start_game("--seed 194"))
    write_file("notes.txt", "my notes")
    _ = ask(game, "save a.txt")
    scenarios.set_disk_fault(:full)
    warning = "Couldn't save to a.txt: the disk is full.\n"
    for line in ["wait", "undo", "wait"] {
      usual = ask(unsaved, line)
      prompt = "{usual.lines().last_items(1)[0]}\n"
      expect ask(game, line) == usual.trim_suffix(prompt) + warning + prompt
    }

    for line in ["map", "dig A1"] { expect ask(game, line) == ask(unsaved, line) }
    expect ask(game, "save a.txt") == warning
    expect ask(game, "save notes.txt") == "notes.txt already exists. Choose another name.\n"
    expect read_file("a.txt") == duel_after(0)

    scenarios.set_disk_fault(:ok)
    expect ask(game, "wait") == ask(unsaved, "wait")
    expect read_file("a.txt") == duel_after(2).replace("undone 0", "undone 1")
  })
}

test "help and --help tell of saving, resuming and taking back" with scenarios {
  with_tool(() => {
    shown = each(run_command("--help").stdout, ask(start_game("--seed 7"), "help"))
    for word in ["save ", "--resume ", "undo"] { expect shown.contains(word) }
  })
}

test "whatever fails, the file has a whole game, and no older than the last one saved"
    with scenarios {
  with_tool(() => {
    write_file("notes.txt", "my notes")
    var shown = ""
    simulate(() => {
      shown = run_command("--seed 194", input: "save notes.txt\nsave a.txt\nwait\nundo\n").stdout
    })

    // The file before the save, and after it, the season and the undo.
    stages: List<Text?> = [
      none,
      duel_after(0),
      duel_after(1),
      duel_after(0).replace("undone 0", "undone 1"),
    ]
    stage = stages.find(read_file("a.txt")) else panic("the file isn't a whole game")
    if shown.contains("Saved to a.txt.") {
      expect stage >= 1

      // A prompt that comes straight after the floods has no warning above it.
      expect stage >= 2 or not shown.contains(", ...\nSeason 2 of 16.")
      expect stage == 3 or not has_in_order(shown, ["is taken back.", ", ...\nSeason 1 of 16."])
    }

    expect read_file("notes.txt") == "my notes"
  })
}

test "a new foresight is in the file by the time it's answered, and is resumed" with scenarios {
  with_tool(() => {
    game = start_game("--seed 194")
    for _ in 0..4 { _ = ask(game, "wait") }
    for line in ["save a.txt", "foresight 2"] { _ = ask(game, line) }
    game.signal(:kill)
    expect read_file("a.txt") == duel_after(4).replace("foresight 4", "foresight 2")

    resumed = start_game("--resume a.txt")
    expect ask(resumed, "foresight") == "North looks 2 floods ahead.\n"
    expect ask(resumed, "wait").contains("North cleared the trees at E2. South waited.")
  })
}

test "only a foresight that's set is written, and it stands if that fails" with scenarios {
  with_tool(() => {
    game = start_game("--seed 194")
    _ = ask(game, "save a.txt")
    scenarios.set_disk_fault(:full)
    warning = "Couldn't save to a.txt: the disk is full.\n"
    expect ask(game, "foresight 7")
      .starts_with("{warning}North now looks 7 floods ahead.\nFloods to come: ")
    expect ask(game, "foresight 1") == "{warning}North now looks 1 flood ahead.\n"

    scenarios.set_disk_fault(:ok)
    expect ask(game, "foresight") == "North looks 1 flood ahead.\n"
    _ = ask(game, "foresight 17")
    expect read_file("a.txt") == duel_after(0)
    expect ask(game, "foresight 1") == "North now looks 1 flood ahead.\n"
    expect read_file("a.txt") == duel_after(0).replace("foresight 4", "foresight 1")
  })
}

test "whatever fails, the file has the old foresight or the new, and the new if nothing was said"
    with scenarios {
  with_tool(() => {
    write_file("a.txt", duel)
    var shown = ""
    simulate(() => {
      shown = run_command("--resume a.txt", input: "foresight 2\n").stdout
    })

    is_changed = read_file("a.txt") == duel.replace("foresight 4", "foresight 2")
    expect is_changed or read_file("a.txt") == duel
    expect is_changed or not shown.contains("(or help)\nNorth now looks 2 floods ahead.")
  })
}

test "a watched game lists no floods to come, and ends with its gains and verdict" with scenarios {
  with_tool(() => {
    shown = run_command("--seed 12 --watch").stdout
    expect not shown.contains("Floods to come")
    expect shown.lines().last_items(4) == [
      "North gains F4 E5 F5 E6 F6 K6 F7 K7 L7 K8 L8 M8 O8 P8 Q8.",
      "South gains D2 E2 D3 E3 F3 J4 K4 L4 I6 M6.",
      "North has 95 fields and 2 timber. South has 85 fields and 2 timber.",
      "The treaty has run its term. North wins by 95 fields to 85.",
    ]
  })
}
