// What `rules` and `help` tell the player, and that its numbers are the game's.
import server/scenarios { run_command }
import ./command
import ./game { season_count, timber_from }
import ./main { ask, start_game, with_tool }
import ./session { flood_after, on_straight_river, seeded_session }
import ./terrain { Soil, Work, ditch_strength, wall_strength }

// The answer to `rules`, as running text.
fn rules_told() -> Text {
  lines = on_straight_river().respond("rules")
  expect lines.all(line => line.char_count() <= 80)
  lines.map(line => line.trim()).join(" ")
}

test "the rules say that necks break first" {
  expect on_straight_river().respond("rules").any(line => line.contains("Necks break first"))
}

test "the rules say what decides whether a dug neck breaks" {
  var session = seeded_session(184, :north, waits: 2)
  expect flood_after(edit session, "dig F6").last() == "South gains H4 G6."
  expect rules_told().contains(
    "A ditch gives way only if the current strikes it, and it never strikes a field that it "
      + "touches only at the corners. Try forecast dig F4 first."
  )
}

test "the rules tell of necks that creep makes" {
  expect rules_told().contains(
    "Creep can make a new neck, which may break in the same flood. What has already crept stays "
      + "with its new owner."
  )
}

test "the rules and the help give the numbers that the game uses" {
  rules = on_straight_river().respond("rules").join("\n")
  expect rules.contains("after {season_count} seasons")
  expect rules.contains("Silt can take {Soil.silt.strength} wear")
  for soil in Soil.all[1..] { expect rules.contains("{soil.name} {soil.strength}") }
  expect rules.contains("A wall adds {wall_strength} ")
  expect rules.contains("a strength of {ditch_strength},")
  for work in Work.all {
    entry = command.help.lines().first_where(line => line.trim().starts_with(work.name))
      else panic("each work has an entry")
    expect entry.contains(" {timber_from(work).abs()} timber")
  }
}

test "help and --help tell of saving, resuming and taking back" with scenarios {
  with_tool(() => {
    shown = each(run_command("--help").stdout, ask(start_game("--seed 7"), "help"))
    for word in ["save ", "--resume ", "undo"] { expect shown.contains(word) }
  })
}
