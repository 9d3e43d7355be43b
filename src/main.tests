// These tests run the real main on a simulated machine.
import server/scenarios {
  HostProcess, becomes_true, main_host, read_file, run_command, start_command, write_file,
}

fn with_tool(scene: fn()) { scenarios.run(main, autostart: false, scene) }

test "a whole game ends with a verdict, and its seed repeats it" with scenarios {
  with_tool(() => {
    input = "wait\n".repeat(16)
    result = run_command("--seed 7 --foresight 2", input: input)
    expect result.exit_code == 0 and result.stderr == ""
    expect result.stdout.starts_with("THE RIVER IS THE BORDER (valley 7)\nYou are South.")
    expect result.stdout.contains("The treaty has run its term. North wins by ")
    expect run_command("--seed 7 --foresight 2", input: input) == result
  })
}

test "quit and the end of the input both end the program" with scenarios {
  with_tool(() => {
    result = run_command("--seed 7 --estate north", input: each("", "quit\nwait\n"))
    expect result.exit_code == 0
    expect result.stdout.ends_with("Season 1 of 16. Your order, North? (or help)\n")
  })
}

test "a wrong option is refused" with scenarios {
  with_tool(() => {
    result = run_command(each("--foresight 0", "--foresight 17", "--estate east", "--seed x"))
    expect result.exit_code == 2 and result.stdout == ""
  })
}

test "a watched game needs no input, and is the same game from either bank" with scenarios {
  with_tool(() => {
    endings = ["north", "south"].map(estate => {
      result = run_command("--seed 7 --foresight 2 --watch --estate {estate}")
      expect result.exit_code == 0
      expect result.stdout.count("flood of season") == 16
      result.stdout.lines().last_items(4).join("\n")
    })

    expect endings[0].contains("The treaty has run its term")
    expect endings[0] == endings[1]
  })
}

fn watched(seed: Int, estate: Estate, foresight: Foresight) -> Text {
  var session = Session.start(Header { seed, player: estate, foresight })
  lines = session.watch().join("\n")
  "THE RIVER IS THE BORDER (valley {seed})\n{lines}\n"
}

test "the options reach the game, and the foresight is 4 unless it's given" with scenarios {
  with_tool(() => {
    var games = Set<Text>()
    for foresight in [1, 3, 4, 16] {
      game = run_command("--seed 7 --watch --estate north --foresight {foresight}").stdout
      expect game == watched(7, :north, foresight)
      games.add(game)
    }

    expect games.size == 4
    expect run_command("--seed 7 --watch").stdout == watched(7, :south, 4)
  })
}

// Returns each prompt's list of floods.
fn floods_to_come(options: Str, input: Str = "") -> List<Text> {
  shown = run_command("--seed 194 {options}", input: input).stdout
  shown.lines().filter_map(line => line.strip_prefix("Floods to come: ").map(rest => copy rest))
}

test "the prompt shows as many floods as the computer sees" with scenarios {
  with_tool(() => {
    all_sixteen =
      "low, great, high, low, high, high, high, low, high, low, high, low, low, low, low, high."
    expect floods_to_come("--foresight 16", input: "map\n") == [all_sixteen, all_sixteen]

    prompts = floods_to_come("--foresight 7", input: "wait\n".repeat(9))
    expect prompts[0] == "low, great, high, low, high, high, high, ..."
    expect prompts[8] == "high, low, high, low, low, low, low, ..."
    expect prompts[9] == "low, high, low, low, low, low, high."
  })
}

test "the prompt shows six floods if the computer sees no more" with scenarios {
  with_tool(() => {
    expect floods_to_come(each("--foresight 1", "", "--foresight 4", "--foresight 6"))
      == ["low, great, high, low, high, high, ..."]
  })
}

test "a new valley can be played again by the seed in its title" with scenarios {
  with_tool(() => {
    openings = List.filled_by(3, _ => run_command("").stdout)
    expect Set.of(openings).size > 1
    for opening in openings {
      seed = opening.lines()[0].trim_prefix("THE RIVER IS THE BORDER (valley ").trim_suffix(")")
      expect run_command("--seed {seed}").stdout == opening
    }
  })
}

test "maps are colored only on a terminal, and not if NO_COLOR is set" with scenarios {
  with_tool(() => {
    has_terminal = each(true, false)
    setting = each("", "NO_COLOR=1")
    result = run_command("{setting} --seed 7 --watch --foresight 1", has_terminal: has_terminal)
    expect result.exit_code == 0
    expect result.stdout.contains("\u{1b}[") == (has_terminal and setting == "")
  })
}

test "the opening in README.md can be played" with scenarios {
  with_tool(() => {
    shown =
      run_command("--seed 7", input: "banks\nforecast reinforce L7\nreinforce L7\nchanges\n").stdout
    expect shown.contains("Floods to come: great, high, great, high, low, high, ...")
    expect shown.contains("  L7     South  loam               26     9\n")
    expect shown.contains("  South gains G4 H4 M6.\nYou would hold 93 fields")
    expect shown.contains("South built a wall at L7.")
  })
}

// Whether the text has each of these, one after another.
fn has_in_order(text: Str, parts: [Str]) -> Bool {
  [first, ..] = parts else return true
  text.cut_text(first).1 is some(rest) and has_in_order(rest, parts[1..])
}

fn file_names() -> List<Text> {
  main_host().edit_disk((edit disk) => disk.files.keys().sorted())
}

test "seasons can be taken back after the end, and a game that's never saved writes nothing"
    with scenarios {
  with_tool(() => {
    game = "wait\n".repeat(4) + "dig D5\n" + "wait\n".repeat(11)
    result = run_command("--seed 194", input: "undo\n{game}undo\nundo\nwait\nwait\n")
    expect has_in_order(result.stdout, [
      "\nThere's nothing to take back.\n",
      "\nThe treaty has run its term. North wins by 112 fields to 68.\n",
      "\nSeason 16 is taken back.\n",
      "\nSeason 15 is taken back.\n",
      "\nThe treaty has run its term. North wins by 112 fields to 68. You took back 2 seasons.\n",
    ])
    expect file_names() == []
  })
}

const duel: Str = """
  The River Is the Border, saved game 1
  seed 194
  estate south
  foresight 4
  undone 0
  reinforce M4, wait
  reinforce C4, wait
  clear B2, wait
  reinforce N5, wait
  clear F6, dig D5

  """

// The file of that game after its first few seasons.
fn duel_after(seasons: Size) -> Text { duel.lines()[..5 + seasons].join("\n") + "\n" }

// Starts a game, and waits for its first prompt.
fn start_game(arguments: Str) -> HostProcess {
  game = start_command(arguments)
  expect becomes_true(1s, () => game.stdout().ends_with("(or help)\n"))
  game
}

// Types a line, and returns its answer.
fn ask(game: HostProcess, line: Str) -> Text {
  seen = game.stdout().size
  game.type_text("{line}\n")
  expect becomes_true(1s, () => game.stdout().size > seen)
  game.stdout()[seen..]
}

test "a saved game's file keeps up with it, even if the program is killed" with scenarios {
  with_tool(() => {
    game = start_game("--seed 194")
    for _ in 0..2 { _ = ask(game, "wait") }
    expect ask(game, "save") == "Name a file, as in: save duel.txt\n"
    expect ask(game, "save My Duel.txt") == "Saved to My Duel.txt.\n"
    expect read_file("My Duel.txt") == duel_after(2)
    for line in ["wait", "wait", "dig D5"] { _ = ask(game, line) }
    game.signal(:kill)
    expect read_file("My Duel.txt") == duel
    expect file_names() == ["My Duel.txt"]
  })
}

test "a game can be saved after its end, and an undo is saved too" with scenarios {
  with_tool(() => {
    game = start_game("--seed -3 --estate north --foresight 1")
    for _ in 0..16 { _ = ask(game, "wait") }
    expect ask(game, "save a.txt") == "Saved to a.txt.\n"
    whole = read_file("a.txt") else panic("it was saved")
    expect whole.contains("\nseed -3\nestate north\nforesight 1\nundone 0\nwait, ")
    expect whole.lines().size == 21

    _ = ask(game, "undo")
    expect read_file("a.txt")
      == whole.lines()[..20].join("\n").replace("undone 0", "undone 1") + "\n"
  })
}

test "a refused or failed save changes no file, and a new name leaves the old file" with scenarios {
  with_tool(() => {
    write_file("notes.txt", "my notes")
    game = start_game("--seed 194")
    refusal = "notes.txt already exists. Choose another name.\n"
    expect ask(game, "save notes.txt") == refusal
    for _ in 0..2 { expect ask(game, "save a.txt") == "Saved to a.txt.\n" }
    expect ask(game, "save notes.txt") == refusal
    expect ask(game, "save ./a.txt") == "./a.txt already exists. Choose another name.\n"
    expect ask(game, "save nowhere/b.txt")
      == "Couldn't save to nowhere/b.txt: no such file or folder.\n"

    for line in ["wait", "save b.txt", "wait"] { _ = ask(game, line) }
    expect ask(game, "save a.txt") == "a.txt already exists. Choose another name.\n"
    expect read_file("a.txt") == duel_after(1) and read_file("b.txt") == duel_after(2)
    expect read_file("notes.txt") == "my notes"
    expect file_names() == ["a.txt", "b.txt", "notes.txt"]
  })
}

test "a failed write comes first in the answer, and the next season tries again" with scenarios {
  with_tool(() => {
    (game, unsaved) = (start_game("--seed 194"), start_game("--seed 194"))
    write_file("notes.txt", "my notes")
    _ = ask(game, "save a.txt")
    scenarios.set_disk_fault(:full)
    complaint = "Couldn't save to a.txt: the disk is full.\n"
    for line in ["wait", "undo", "wait"] {
      expect ask(game, line) == complaint + ask(unsaved, line)
    }

    for line in ["map", "dig A1"] { expect ask(game, line) == ask(unsaved, line) }
    expect ask(game, "save a.txt") == complaint
    expect ask(game, "save notes.txt") == "notes.txt already exists. Choose another name.\n"
    expect read_file("a.txt") == duel_after(0)

    scenarios.set_disk_fault(:ok)
    expect ask(game, "wait") == ask(unsaved, "wait")
    expect read_file("a.txt") == duel_after(2).replace("undone 0", "undone 1")
  })
}
