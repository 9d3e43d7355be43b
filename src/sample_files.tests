// Saved games for the other tests. Those that save a session need a fake disk.
import io
import ./session { Session, seeded_session }

pub const duel: Str = """
  The River Is the Border, saved game 1
  seed 194
  estate south
  foresight 4
  undone 0
  reinforce M4, wait
  reinforce C4, wait
  clear B2, wait
  reinforce N5, wait
  clear F6, dig D5

  """

// The file of that game after its first few seasons.
pub fn duel_after(seasons: Size) -> Text { duel.lines()[..5 + seasons].join("\n") + "\n" }

pub fn game_saved_as(name: Str) -> Session {
  var game = seeded_session(194)
  expect game.respond("save {name}") == ["Saved to {name}."]
  game
}

pub fn game_with_its_folder_away() -> Session {
  io.make_folders("keep")
  game = game_saved_as("keep/a.txt")
  io.rename("keep", "away")
  game
}
