// Which position each map shows, and which of its fields are marked, in the answers of a session.
import ./game { Orders }
import ./grid { all_fields }
import ./map { mark_on, symbols_on }
import ./samples { bare_terrain, field_named, game_on, game_with_h3_lost_in, ground_at, oxbow }
import ./session { handmade_session, on_straight_river, seeded_session }

test "a past map is asked for by one number, and has a heading and that season's story" {
  var session = seeded_session(7)
  opening_map = copy session.opening()[2..22]
  _ = session.respond("wait")
  expect session.respond("map 0") == ["When the treaty was signed:"] + opening_map

  first = session.respond("map 1")
  expect first[0] == "After season 1:"
  expect first.last_items(2)
    == ["North built a wall at G4. South waited.", "The great flood of season 1: the banks hold."]
  expect session.respond("map two") == ["Give a season by its number, as in: map 3"]
  expect session.respond("map 1 2") == ["That isn't a command. Type help for the list."]
}

// Checks the printed map that begins on the second line, and covers the floods between these games.
fn expect_marks(lines: [Text], player: Estate, games: [Game]) {
  for field in all_fields {
    var gains = 0, losses = 0
    for at in 1..games.size {
      was_held = games[at - 1].deeds.owner(field) == player
      is_held = games[at].deeds.owner(field) == player
      if is_held and not was_held { gains += 1 }
      if was_held and not is_held { losses += 1 }
    }

    mark = mark_on(lines[1..], field)
    expect (mark == '+') == (gains > losses)
    expect (mark == '-') == (gains < losses)
    expect (mark == '±') == (gains == losses and gains > 0)
  }
}

test "every gain and loss is on that season's map, both then and later" {
  player = each(Estate.all)
  var session = seeded_session(each(0..3), player, 2)
  var games: List<Game> = [session.game()]
  for season in 1..=16 {
    lines = session.respond("wait")
    games.push(session.game())
    expect_marks(lines, player, games.last_items(2))
    expect_marks([""] + session.respond("map"), player, games.last_items(2))
    expect_marks(session.respond("changes"), player, games)
  }

  for season in 0..=16 {
    expect_marks(session.respond("map {season}"), player, games[..season + 1].last_items(2))
  }
}

test "a watched game maps every season's gains and losses" {
  player = each(Estate.all)
  var session = seeded_session(3, player, 2)
  lines = session.watch()
  tops = List.filled_by(lines.size, at => at).filter(at => lines[at].contains("A   B   C"))
  expect tops.size == 18

  games = session.chronicle.past.map(season => season.start) + [session.game()]
  for season in 1..=16 {
    expect_marks(lines[tops[season] - 1..], player, games[season - 1..season + 1])
  }

  expect_marks(lines[tops[17] - 1..], player, games)
}

test "a forecast shows what an order would do, and changes nothing" {
  var session = on_straight_river()
  lines = session.respond("forecast dig C6")
  expect lines[0] == "FORECAST, if you dig C6 now and then nobody acts:"
  expect mark_on(lines[1..], field_named("C6")) == '-'
  expect lines.has("  North gains C6.") and lines.has("The low flood of season 4: the banks hold.")
  expect lines.last() == "You would hold 89 fields, and you hold 90 now."
  expect session.respond("forecast dig C5") == ["C5 isn't yours."]
  expect session == on_straight_river()
}

test "a forecast marks the gains and losses from now on, in every season" {
  player = each(Estate.all)
  var session = seeded_session(each(0..3), player, 1)
  for season in 1..=16 {
    now = copy session.game()
    order = computer.choose(now, player, 2)
    var future = now.after(Orders.only(player, order))
    var games: List<Game> = [now, future]
    for _ in season..min(season + 3, 16) {
      future = future.after(Orders {})
      games.push(future)
    }

    lines = session.respond("forecast {command.order_text(order)}")
    expect_marks(lines, player, games)
    expect lines.count(line => line.contains("flood of season")) == min(4, 17 - season)
    (then_held, now_held) = (future.deeds.held_by(player), now.deeds.held_by(player))
    expect lines.last() == "You would hold {then_held} fields, and you hold {now_held} now."
    _ = session.respond(command.order_text(order))
  }
}

test "a field that's gained and then lost again is marked on a map of both floods" {
  var session = seeded_session(0, waits: 3)
  forecast = session.respond("forecast")
  for _ in 0..2 { _ = session.respond("wait") }

  for story in [forecast, session.respond("history")] {
    expect story.has("  South gains C3 J4.") and story.has("  North gains C3 G7 I7.")
  }

  lines = each(forecast, session.respond("changes"))
  expect mark_on(lines[1..], field_named("C3")) == '±'
}

fn fields_marked(symbol: Char, map_lines: [Text]) -> List<Text> {
  all_fields.filter(field => mark_on(map_lines, field) == symbol).map(field => "{field}")
}

test "a field is marked ! just before the flood that takes it" {
  var session = handmade_session(game_with_h3_lost_in(2), :north, 1)
  expect fields_marked('!', session.respond("map")) == []
  expect fields_marked('!', session.respond("wait")[1..]) == ["H3"]
  expect fields_marked('!', session.respond("map")) == ["H3"]

  lines = session.respond("wait")[1..]
  expect fields_marked('!', lines) == [] and fields_marked('-', lines) == ["H3"]
}

test "a neck that's about to go is marked !, and a bank that it will spare isn't" {
  var terrain = bare_terrain(oxbow)
  for name in ["G5", "G2"] { ground_at(edit terrain, name).strength = 1 }
  session = handmade_session(game_on(terrain), each(Estate.all), 1)
  expect fields_marked('!', session.opening()[2..]) == ["G5"]
}

test "a field that was just gained is marked ! if the next flood will take it back" {
  var session = seeded_session(0, waits: 4)
  lines = session.respond("map")
  expect session.respond("wait").has("  North gains C3 G7 I7.")
  expect mark_on(lines, field_named("C3")) == '+'
  expect symbols_on(lines, field_named("C3")).has('!')
}

test "! marks each field that would give way next, and hides no trees" {
  var session = seeded_session(each(0..3), each(Estate.all), 1)
  for season in 1..=16 {
    lines = session.respond("wait")[1..]
    now = session.game()
    shifts = if season == 16 { [] } else { now.terrain.flooded(now.almanac[season]).shifts }
    for field in all_fields {
      expect symbols_on(lines, field).has('!') == shifts.any(shift => shift.field == field)
      expect symbols_on(lines, field).has('♣') == now.terrain.ground(field).is_wooded
    }
  }
}
