// What the player sees, and what the files hold, when a game's writes go wrong.
import system { FakeDisk }
import ./game { SeasonsPlayed }
import ./moves { Move }
import ./sample_files { game_with_its_folder_away }

test "a failed write is told just above the prompt, or the game's last line"
    with Fs, Disk, FileInfo, FileControl = FakeDisk.new() {
  var game = game_with_its_folder_away()
  warning = "Couldn't save to keep/a.txt: no such file or folder."
  first = game.respond("wait")
  expect first.count(line => line == warning) == 1
  expect first.last_items(3) == [
    "Floods to come: great, high, low, high, high, high, ...",
    warning,
    "Season 2 of 16. Your order, South? (or help)",
  ]

  for _ in 0..14 { _ = game.respond("wait") }
  expect game.respond("wait").last_items(3) == [
    "The treaty has run its term. North wins by 111 fields to 69.",
    warning,
    "The game is over. Type changes, history, map 3 or quit.",
  ]

  undone = game.respond("undo")
  expect undone[0] == "Season 16 is taken back."
  expect undone.last_items(2) == [warning, "Season 16 of 16. Your order, South? (or help)"]
}

test "every failed write is told once, in the last three lines of an answer that's otherwise as usual" (
  seasons: SeasonsPlayed,
  moves: [Move; 14],
) with Fs, Disk, FileInfo, FileControl = FakeDisk.new() {
  set_time_limit(120s)
  var game = game_with_its_folder_away(), unsaved = seeded_session(194)
  warning = "Couldn't save to keep/a.txt: no such file or folder."
  for move in List.filled(seasons, Move.wait) + moves {
    typed = move.line_in(game)
    (answer, usual) = (game.respond(typed), unsaved.respond(typed))
    if move.should_write(usual) {
      expect answer.last_items(3).has(warning) and answer.last() == usual.last()
      expect answer.size == usual.size + 1 and answer.filter(line => line != warning) == usual
    } else {
      expect answer == usual
    }
  }
}
