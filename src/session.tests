// Orders, hints and the other plain commands, and the sessions that other tests start from.
import ./chronicle { chronicle_of }
import ./samples { bare_terrain, game_on, game_with_h3_lost_in, straight }

// The session that the program would start, once the player has waited for some seasons.
pub fn seeded_session(
  seed: Int,
  player: Estate = :south,
  foresight: Foresight = 4,
  waits: Size = 0,
) -> Session {
  var session = Session.start(Header { seed, player, foresight })
  for _ in 0..waits { _ = session.respond("wait") }
  session
}

// A session in a valley that no seed gives. Its seed is wrong, so don't save it.
pub fn handmade_session(take game: Game, player: Estate, foresight: Foresight) -> Session {
  Session { chronicle: chronicle_of(game), player, foresight, style: :plain }
}

pub fn on_straight_river(player: Estate = :south, foresight: Foresight = 2) -> Session {
  handmade_session(game_on(bare_terrain(straight)), player, foresight)
}

pub fn orders_allowed_in(session: Session) -> List<Order> {
  session.game().allowed_orders(session.player)
}

// Gives the order, and returns what the season's flood did, without the works or the heading.
pub fn flood_after(edit session: Session, line: Str) -> List<Text> {
  played = session.chronicle.past.size
  _ = session.respond(line)
  session.chronicle.past[played].story[2..].map(event => copy event.trim())
}

pub fn saved_text_of(session: Session) -> Text { session.saved_text() }

// These set one field, and so give what a command should leave if it changes nothing else.
pub fn with_foresight(session: Session, foresight: Foresight) -> Session {
  Session { ..session, foresight }
}

pub fn with_undone(session: Session, undone: Undone) -> Session { Session { ..session, undone } }

test "an order ends the season, for either estate" {
  (player, name) = each((Estate.north, "C5"), (Estate.south, "C6"))
  var session = on_straight_river(player)
  lines = session.respond("reinforce {name}")
  expect lines.any(line => line.contains("{player.title} built a wall at {name}."))
  expect lines.last() == "Season 2 of 16. Your order, {player.title}? (or help)"
}

test "a refused order or a mistake costs nothing" {
  var session = on_straight_river()
  expect session.respond("dig C5") == ["C5 isn't yours."]
  expect session.respond("clear C6") == ["C6 has no trees to clear."]
  expect session.respond("dig") == ["Name one field from A1 to R10, as in: dig F4"]
  expect session.respond("swim") == ["That isn't a command. Type help for the list."]
  expect session.respond(" ") == []
  expect session == on_straight_river()
}

test "an order that's refused, or its forecast, says why" {
  var session = seeded_session(7)
  _ = session.respond("reinforce L7")
  expect session.respond("dig L7") == ["L7 already has a wall or a ditch."]
  expect session.respond("reinforce L9") == ["L9 isn't on the river's bank."]
  _ = session.respond("reinforce K7")
  for line in ["reinforce M7", "forecast reinforce M7"] {
    expect session.respond(line) == ["M7 needs more timber than you have. Clear some trees first."]
  }

  var cut_off = seeded_session(194, waits: 4)
  _ = cut_off.respond("dig D5")
  expect cut_off.respond("dig D4") == ["D4 is stranded across the water, where your crew can't go."]
}

test "the computer's order is the same whatever the player orders" {
  start = seeded_session(each(0..3), :south, 2)
  var replies = Set<Text>()
  for order in start.game().allowed_orders(:south) {
    var session = copy start
    replies.add(session.play_season(order)[0].cut('.').0)
  }

  expect replies.size == 1
}

test "no order is taken after the last season" {
  var session = on_straight_river()
  for _ in 0..15 { _ = session.respond("wait") }
  expect session.respond("wait").has("The treaty has run its term, and it's a draw.")
  expect session.respond("wait") == ["The game is over. Type changes, history, map 3 or quit."]
}

test "any line gets an answer" (lines: List<Text>) {
  var session = on_straight_river()
  for line in lines {
    expect not session.respond(line).is_empty() or line.is_blank() or session.has_quit
  }
}

test "every hint can be followed, and there's no advice after the end" {
  var session = seeded_session(5, each(Estate.all), 1)
  for season in 1..=16 {
    hint = session.respond("hint")[0]
    _ = session.respond(hint.trim_prefix("In your place, the computer would ").trim_suffix("."))
    expect session.game().seasons_played == season
  }

  for line in ["hint", "banks", "forecast"] { expect session.respond(line) == [game_over] }
}

test "commands that take no time describe the game as it stands, and change nothing" {
  var session = handmade_session(game_with_h3_lost_in(3), :north, 1)
  _ = session.respond("wait")
  before = session
  expect session.respond("look H3") == ["H3 is North's: loam, with a strength of 6."]
  expect session.respond("banks") == report.banks(before.game())
  expect session.respond("map").has(map.key(:north)[2])
  expect session.respond("rules").join("\n") == rules.trim_end()
  expect session.respond("help").join("\n") == command.help
  for line in ["hint", "forecast", "map 1", "changes", "history", "foresight"] {
    _ = session.respond(line)
  }

  expect session == before
}
