import ./samples { game_with_h3_lost_in }
import ./session { handmade_session, on_straight_river }

// A chronicle in any valley, even one that no seed gives. Its seed is wrong, so don't save it.
pub fn chronicle_of(take game: Game) -> Chronicle { Chronicle { seed: 0, game } }

test "the history has the seasons that were played, and no others" {
  var session = on_straight_river()
  expect session.respond("history") == ["Nothing has happened yet."]
  _ = session.respond("reinforce C6")
  expect session.respond("history")
    == ["North waited. South built a wall at C6.", "The low flood of season 1: the banks hold."]
  expect session.respond(each("map -1", "map 2")) == ["There are maps for seasons 0 to 1."]
}

test "the past is retold in order, each season with its own map" {
  var session = handmade_session(game_with_h3_lost_in(2), :north, 1)
  for _ in 0..2 { _ = session.respond("wait") }
  first = ["North waited. South waited.", "The low flood of season 1: the banks hold."]
  second = ["North waited. South waited.", "The low flood of season 2:", "  South gains H3."]
  expect session.respond("history").join("\n") == first.join("\n") + "\n" + second.join("\n")
  expect session.respond("map 1").join("\n").ends_with(first.join("\n"))
  expect session.respond("map 2").join("\n").ends_with(second.join("\n"))
  expect session.respond("changes").has("South gains H3.")
}
