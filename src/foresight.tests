// How far the computer looks ahead in a session, which floods the player is shown, and
// `foresight N`. Writing it to the game's file is in saving.tests.
import server/scenarios { run_command }
import ./game { Game }
import ./main { ask, file_names, has_in_order, start_game, with_tool }
import ./samples { game_with_h3_lost_in }
import ./session {
  handmade_session, on_straight_river, seeded_session, with_foresight, with_undone,
}
import ./survey
import ./terrain { Flood }
import ./treaty { Estate }

test "the computer looks as far ahead as it was told to" {
  foresight = each(1..=16)
  for (season, does_wait) in [(foresight, false), (foresight + 1, true)] {
    var session = handmade_session(game_with_h3_lost_in(season), :south, foresight)
    expect session.respond("wait").has("North waited. South waited.") == does_wait

    // When it plays both estates, that goes for the player's too.
    var watched = handmade_session(game_with_h3_lost_in(season), :north, foresight)
    _ = watched.watch()
    expect (watched.chronicle.past[0].story[0] == "North waited. South waited.") == does_wait
  }
}

test "the computer looks as far ahead as it was last told to, from this season on" {
  (first, foresight) = (each(1, 16), each(1..=16))
  for (season, does_wait) in [(foresight, false), (foresight + 1, true)] {
    var session = handmade_session(game_with_h3_lost_in(season), :south, first)
    _ = session.respond("foresight {foresight}")
    expect session.respond("wait").has("North waited. South waited.") == does_wait
  }
}

test "hints and forecasts look four floods ahead, whatever the computer's foresight" {
  foresight = each(1, 16)
  var near = handmade_session(game_with_h3_lost_in(4), :north, foresight)
  expect near.respond("hint") == ["In your place, the computer would reinforce H3."]
  expect near.respond("forecast").has("  South gains H3.")

  var far = handmade_session(game_with_h3_lost_in(5), :north, foresight)
  expect far.respond("hint") == ["In your place, the computer would wait."]
  expect not far.respond("forecast").has("  South gains H3.")
}

fn floods_listed(lines: [Text]) -> Size {
  line = lines.first_where(line => line.starts_with("Floods to come:")) else panic("it's a prompt")
  Flood.all.sum(flood => line.count(flood.name))
}

test "the prompt lists six floods, or the foresight if that's more, or all that are left" {
  foresight = each(1..=16)
  var session = on_straight_river(:south, foresight)
  var lines = session.opening()
  for left in reverse 1..=16 {
    count = min(max(6, foresight), left)
    ending = if count < left { ", ..." } else { "." }
    expect lines.has("Floods to come: low{", low".repeat(count - 1)}{ending}")
    lines = session.respond("wait")
  }
}

// Returns each prompt's list of floods.
fn floods_to_come(options: Str, input: Str = "") -> List<Text> {
  shown = run_command("--seed 194 {options}", input: input).stdout
  shown.lines().filter_map(line => line.strip_prefix("Floods to come: ").map(rest => copy rest))
}

test "the prompt shows as many floods as the computer sees" with scenarios {
  with_tool(() => {
    all_sixteen =
      "low, great, high, low, high, high, high, low, high, low, high, low, low, low, low, high."
    expect floods_to_come("--foresight 16", input: "map\n") == [all_sixteen, all_sixteen]

    prompts = floods_to_come("--foresight 7", input: "wait\n".repeat(9))
    expect prompts[0] == "low, great, high, low, high, high, high, ..."
    expect prompts[8] == "high, low, high, low, low, low, low, ..."
    expect prompts[9] == "low, high, low, low, low, low, high."
  })
}

test "the prompt shows six floods if the computer sees no more" with scenarios {
  with_tool(() => {
    expect floods_to_come(each("--foresight 1", "", "--foresight 4", "--foresight 6"))
      == ["low, great, high, low, high, high, ..."]
  })
}

test "the computer's order is the same whatever the floods that the prompt doesn't show" {
  (player, foresight) = (each(Estate.all), each(1, 6, 7, 12, 16))
  (seed, seasons) = (each(0..4), each(0, 3))
  start = survey.new_game(seed)
  var session = seeded_session(seed, player, foresight, waits: seasons)
  var almanac = copy start.almanac
  for edit flood in almanac[seasons + floods_listed(session.respond("map"))..] {
    flood = if flood == :great { :low } else { :great }
  }

  var other = handmade_session(Game.new(start.terrain, almanac), player, foresight)
  for _ in 0..=seasons { _ = other.respond("wait") }
  _ = session.respond("wait")
  expect other.respond("history") == session.respond("history")
}

test "the foresight can be asked for, and a new one decides this season's order" with scenarios {
  with_tool(() => {
    game = start_game("--seed 194")
    expect ask(game, "help").contains("foresight 2")
    expect ask(game, "foresight") == "North looks 4 floods ahead.\n"
    for _ in 0..2 {
      expect ask(game, "foresight 1") == "North now looks 1 flood ahead.\n"
    }

    expect ask(game, "foresight") == "North looks 1 flood ahead.\n"
    expect has_in_order(ask(game, "wait"), ["North waited. South waited.", "Season 2 of 16."])
  })
}

test "a wrong foresight changes nothing" with scenarios {
  with_tool(() => {
    game = start_game("--seed 194")
    for rest in ["0", "17", "-1", "two", "2 3", "99999999999999999999"] {
      expect ask(game, "foresight {rest}") == "Give a number from 1 to 16, as in: foresight 2\n"
    }

    expect ask(game, "wait").contains("North built a wall at M4. South waited.")
    expect file_names() == []
  })
}

test "a new foresight changes the rest of the game, and none of its past" with scenarios {
  with_tool(() => {
    game = start_game("--seed 194")
    for _ in 0..2 { _ = ask(game, "wait") }
    questions = ["hint", "forecast", "history", "changes", "map"]
    answers = questions.map(line => ask(game, line))
    expect answers[0] == "In your place, the computer would reinforce O7.\n"
    expect ask(game, "FORESIGHT 1") == "North now looks 1 flood ahead.\n"
    expect questions.map(line => ask(game, line)) == answers

    for _ in 0..13 { _ = ask(game, "wait") }
    expect ask(game, "wait")
      .contains("\nThe treaty has run its term. North wins by 110 fields to 70.\n")
    expect ask(game, "foresight 3") == "North now looks 3 floods ahead.\n"
    expect run_command("--seed 194", input: "wait\n".repeat(16)).stdout
      .contains("111 fields to 69.")
  })
}

test "South's foresight can be lowered, and the prompt then shows six floods" with scenarios {
  with_tool(() => {
    options = "--seed 7 --estate north --foresight 8"
    game = start_game(options)
    expect ask(game, "foresight 2") == "South now looks 2 floods ahead.\n"
    expect has_in_order(ask(game, "wait"), [
      "North waited. South built a wall at C7.",
      "\nFloods to come: high, great, high, low, high, great, ...\n",
    ])
    expect run_command(options, input: "wait\n").stdout.contains("South built a wall at L7.")
  })
}

test "a foresight that reaches past the prompt's floods shows them" with scenarios {
  with_tool(() => {
    game = start_game("--seed 194")
    expect ask(game, "foresight 6") == "North now looks 6 floods ahead.\n"
    expect ask(game, "foresight 7")
      == "North now looks 7 floods ahead.\n"
        + "Floods to come: low, great, high, low, high, high, high, ...\n"
    expect ask(game, "foresight 7") == "North now looks 7 floods ahead.\n"
  })
}

test "foresight N lists the floods to come if the computer would otherwise see more than I do" {
  (first, seasons) = (each(1, 6, 7, 12, 16), each(0, 9, 10, 15))
  var before = on_straight_river(:south, 1)
  for _ in 0..seasons { _ = before.respond("wait") }
  before = with_foresight(before, first)
  listed = floods_listed(before.respond("map"))
  for foresight in 2..=16 {
    var session = copy before
    answer = session.respond("foresight {foresight}")
    expect answer[0] == "North now looks {foresight} floods ahead."
    expect session == with_foresight(before, foresight)

    seen = min(foresight, 16 - seasons)
    if seen > listed {
      expect answer.size == 2 and floods_listed(answer) == seen
      expect session.respond("map").has(answer[1])
    } else {
      expect answer.size == 1
    }
  }
}

test "undo keeps the foresight, and its prompt lists the floods for it" {
  var session = on_straight_river()
  for _ in 0..16 { _ = session.respond("wait") }
  expect session.respond("foresight 16") == ["North now looks 16 floods ahead."]
  expect session.respond("map").has("The treaty has run its term, and it's a draw.")
  for left in 1..=16 { expect floods_listed(session.respond("undo")) == left }
  expect session == with_undone(on_straight_river(foresight: 16), 16)
}

test "after an undo, the computer chooses again by the foresight that was last set" with scenarios {
  with_tool(() => {
    game = start_game("--seed 194")
    for _ in 0..4 { _ = ask(game, "wait") }
    expect ask(game, "wait").contains("North cleared the trees at F6. South waited.")
    for line in ["foresight 5", "undo"] { _ = ask(game, line) }
    expect ask(game, "foresight") == "North looks 5 floods ahead.\n"
    expect has_in_order(ask(game, "wait"), [
      "North dug a ditch at B4. South waited.",
      "North has 92 fields and 0 timber. South has 88 fields and 4 timber.",
    ])
  })
}
