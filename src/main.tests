// These tests run the real main on a simulated machine.
import server/scenarios { run_command }

fn with_tool(scene: fn()) { scenarios.run(main, autostart: false, scene) }

test "a whole game ends with a verdict, and its seed repeats it" with scenarios {
  with_tool(() => {
    input = "wait\n".repeat(16)
    result = run_command("--seed 7 --foresight 2", input: input)
    expect result.exit_code == 0 and result.stderr == ""
    expect result.stdout.starts_with("THE RIVER IS THE BORDER (valley 7)\nYou are South.")
    expect result.stdout.contains("The treaty has run its term. North wins by ")
    expect run_command("--seed 7 --foresight 2", input: input) == result
  })
}

test "quit and the end of the input both end the program" with scenarios {
  with_tool(() => {
    result = run_command("--seed 7 --estate north", input: each("", "quit\nwait\n"))
    expect result.exit_code == 0
    expect result.stdout.ends_with("Season 1 of 16. Your order, North? (or help)\n")
  })
}

test "a wrong option is refused" with scenarios {
  with_tool(() => {
    result = run_command(each("--foresight 0", "--foresight 17", "--estate east", "--seed x"))
    expect result.exit_code == 2 and result.stdout == ""
  })
}

test "a watched game needs no input, and is the same game from either bank" with scenarios {
  with_tool(() => {
    endings = ["north", "south"].map(estate => {
      result = run_command("--seed 7 --foresight 2 --watch --estate {estate}")
      expect result.exit_code == 0
      expect result.stdout.count("flood of season") == 16
      result.stdout.lines().last_items(4).join("\n")
    })

    expect endings[0].contains("The treaty has run its term")
    expect endings[0] == endings[1]
  })
}
