// Options, input and output. These run the real main on a simulated machine, and so does any other
// test that calls with_tool.
import server/scenarios { HostProcess, becomes_true, main_host, run_command, start_command }
import ./session { seeded_session }

pub fn with_tool(scene: fn()) { scenarios.run(main, autostart: false, scene) }

// Starts a game, and waits for its first prompt.
pub fn start_game(arguments: Str) -> HostProcess {
  game = start_command(arguments)
  expect becomes_true(1s, () => game.stdout().ends_with("(or help)\n"))
  game
}

// Types a line, and returns its answer.
pub fn ask(game: HostProcess, line: Str) -> Text {
  seen = game.stdout().size
  game.type_text("{line}\n")
  expect becomes_true(1s, () => game.stdout().size > seen)
  game.stdout()[seen..]
}

pub fn file_names() -> List<Text> {
  main_host().edit_disk((edit disk) => disk.files.keys().sorted())
}

// Whether the text has each of these, one after another.
pub fn has_in_order(text: Str, parts: [Str]) -> Bool {
  [first, ..] = parts else return true
  text.cut_text(first).1 is some(rest) and has_in_order(rest, parts[1..])
}

test "a whole game ends with a verdict, and its seed repeats it" with scenarios {
  with_tool(() => {
    input = "wait\n".repeat(16)
    result = run_command("--seed 7 --foresight 2", input: input)
    expect result.exit_code == 0 and result.stderr == ""
    expect result.stdout.starts_with("THE RIVER IS THE BORDER (valley 7)\nYou are South.")
    expect result.stdout.contains("The treaty has run its term. North wins by ")
    expect run_command("--seed 7 --foresight 2", input: input) == result
  })
}

test "a wrong option is refused" with scenarios {
  with_tool(() => {
    result = run_command(each("--foresight 0", "--foresight 17", "--estate east", "--seed x"))
    expect result.exit_code == 2 and result.stdout == ""
  })
}

test "a watched game needs no input, and is the same game from either bank" with scenarios {
  with_tool(() => {
    endings = ["north", "south"].map(estate => {
      result = run_command("--seed 7 --foresight 2 --watch --estate {estate}")
      expect result.exit_code == 0
      expect result.stdout.count("flood of season") == 16
      result.stdout.lines().last_items(4).join("\n")
    })

    expect endings[0].contains("The treaty has run its term")
    expect endings[0] == endings[1]
  })
}

test "a watched game lists no floods to come, and ends with its gains and verdict" with scenarios {
  with_tool(() => {
    shown = run_command("--seed 12 --watch").stdout
    expect not shown.contains("Floods to come")
    expect shown.lines().last_items(4) == [
      "North gains F4 E5 F5 E6 F6 K6 F7 K7 L7 K8 L8 M8 O8 P8 Q8.",
      "South gains D2 E2 D3 E3 F3 J4 K4 L4 I6 M6.",
      "North has 95 fields and 2 timber. South has 85 fields and 2 timber.",
      "The treaty has run its term. North wins by 95 fields to 85.",
    ]
  })
}

fn watched(seed: Int, estate: Estate, foresight: Foresight) -> Text {
  var session = seeded_session(seed, estate, foresight)
  lines = session.watch().join("\n")
  "THE RIVER IS THE BORDER (valley {seed})\n{lines}\n"
}

test "the options reach the game, and the foresight is 4 unless it's given" with scenarios {
  with_tool(() => {
    var games = Set<Text>()
    for foresight in [1, 3, 4, 16] {
      game = run_command("--seed 7 --watch --estate north --foresight {foresight}").stdout
      expect game == watched(7, :north, foresight)
      games.add(game)
    }

    expect games.size == 4
    expect run_command("--seed 7 --watch").stdout == watched(7, :south, 4)
  })
}

test "a new valley can be played again by the seed in its title" with scenarios {
  with_tool(() => {
    openings = List.filled_by(3, _ => run_command("").stdout)
    expect Set.of(openings).size > 1
    for opening in openings {
      seed = opening.lines()[0].trim_prefix("THE RIVER IS THE BORDER (valley ").trim_suffix(")")
      expect run_command("--seed {seed}").stdout == opening
    }
  })
}

test "maps are colored only on a terminal, and not if NO_COLOR is set" with scenarios {
  with_tool(() => {
    has_terminal = each(true, false)
    setting = each("", "NO_COLOR=1")
    result = run_command("{setting} --seed 7 --watch --foresight 1", has_terminal: has_terminal)
    expect result.exit_code == 0
    expect result.stdout.contains("\u{1b}[") == (has_terminal and setting == "")
  })
}

const readme: Str = embed "../README.md"

test "README.md's first game runs as shown" with scenarios {
  with_tool(() => {
    expect readme.contains("Start with `tmp/main --seed 7`.")
    game = start_game("--seed 7")
    var answer = game.stdout(), answers_shown = 0
    for block in readme.split_text("```") {
      if block.strip_prefix("input\n") is some(line) { answer = ask(game, line.trim_suffix("\n")) }
      if block.strip_prefix("output\n") is some(ending) {
        expect "\n{answer}".ends_with("\n{ending}")
        answers_shown += 1
      }
    }

    expect answers_shown == 5
  })
}

test "the banks, a forecast and a wall can be asked for in one piped game" with scenarios {
  with_tool(() => {
    shown =
      run_command("--seed 7", input: "banks\nforecast reinforce L7\nreinforce L7\nchanges\n").stdout
    expect shown.contains("Floods to come: great, high, great, high, low, high, ...")
    expect shown.contains("  L7     South  loam               26     9\n")
    expect shown.contains("  South gains G4 H4 M6.\nYou would hold 93 fields")
    expect shown.contains("South built a wall at L7.")
  })
}
