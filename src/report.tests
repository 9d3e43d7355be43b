import ./random_games { PlayedSeason, finished_random_game, random_seasons }
import ./samples { bare_terrain, field_named, game_on, ground_at, order_to, oxbow, straight }
import ./session { flood_after, seeded_session }
import ./terrain { Flood }

fn tell(edit game: Game, orders: Orders) -> List<Text> {
  before = game
  shifts = game.play_season(orders)
  season(before, orders, shifts, game)
}

test "a quiet season" {
  var game = game_on(bare_terrain(straight), :great)
  expect tell(edit game, Orders { south: order_to(:reinforce, "C6") })
    == ["North waited. South built a wall at C6.", "The great flood of season 1: the banks hold."]
  expect standing(game) == "North has 90 fields and 4 timber. South has 90 fields and 2 timber."
  expect season_title(game) == "Season 2 of 16"
}

test "a season with a gain and a cutoff, and one with creep behind the old border" {
  var game = game_on(bare_terrain(oxbow, :clay))
  expect tell(edit game, Orders { north: order_to(:dig, "M5"), south: order_to(:dig, "G5") }) == [
    "North dug a ditch at M5. South dug a ditch at G5.",
    "The low flood of season 1:",
    "  South gains M5.",
    "  CUTOFF! The river breaks through at G5, and the border stays behind.",
    "  South keeps F3 G3 H3 F4 G4 H4 G5, stranded across the water.",
  ]
  expect tell(edit game, Orders { south: order_to(:dig, "G6") })[2..] == [
    "  The river creeps past G6, with no change of owner.",
    "  South keeps G6, stranded across the water.",
  ]
}

test "a field that was gained and then cut off is reported as stranded" {
  before = game_on(bare_terrain(oxbow, :clay))
  var after = copy before
  _ = after.play_season(Orders { north: order_to(:dig, "G2") })
  _ = after.play_season(Orders { south: order_to(:dig, "G5") })
  expect gains(before.deeds, after.deeds) == ["South gains G2."]
  expect strandings(before, after)
    == ["South keeps G2 F3 G3 H3 F4 G4 H4 G5, stranded across the water."]
}

// Returns the fields that a flood's last line says crept before the cutoff.
fn said_to_have_crept(story: [Text]) -> List<Field> {
  rest = story[story.size - 1].strip_prefix("  The border moved at ") else return []
  rest.trim_suffix(" by creep, before the cutoff.").words().map(name => field_named(name))
}

test "every field that changes hands either crosses the river or is said to have crept first" {
  var named_count = 0
  for seed in 0..300 {
    for played in random_seasons(seed) {
      PlayedSeason { before, shifts, after, .. } = played
      named = said_to_have_crept(flood(before, shifts, after))
      expect named.map(field => (field.row, field.column)).is_sorted()
      for field in all_fields {
        if after.deeds.owner(field) == before.deeds.owner(field) {
          expect not named.has(field)
        } else {
          has_crossed = after.terrain.river.bank_of(field) != before.terrain.river.bank_of(field)
          expect named.has(field) != has_crossed
        }
      }

      // What the line says is so: each of them crept, and a cutoff came later.
      for field in named {
        at = shifts.find_where(shift => shift.field == field) else panic("it gave way")
        expect shifts[at].movement == :creep
        expect shifts[at..].any(shift => shift.movement == :cutoff)
      }

      named_count += named.size
    }
  }

  expect named_count >= 20
}

test "clearing is told too" {
  expect work_done(:south, order_to(:clear, "C8")) == "South cleared the trees at C8."
}

test "fields that are no longer across the water are reported" {
  joined = game_on(bare_terrain(oxbow, :clay))
  cut_off = joined.after(Orders { south: order_to(:dig, "G5") })
  expect strandings(cut_off, joined) == ["South can reach F3 G3 H3 F4 G4 H4 G5 again."]
}

test "each season names its own flood, and the ones after it" {
  var almanac = [Flood.low; season_count]
  almanac[1] = :great
  almanac[2] = :high
  var game = Game.new(bare_terrain(straight), almanac).after(Orders {})
  expect coming_floods(game, 6) == "Floods to come: great, high, low, low, low, low, ..."
  expect banks(game) == ["The coming great flood won't wear any bank."]
  expect tell(edit game, Orders {})[1] == "The great flood of season 2: the banks hold."
}

test "the almanac shows the next few floods" {
  var game = game_on(bare_terrain(straight))
  expect coming_floods(game, 6) == "Floods to come: low, low, low, low, low, low, ..."
  for _ in 0..14 { _ = game.play_season(Orders {}) }
  expect coming_floods(game, 6) == "Floods to come: low, low."
}

test "the estate with more fields wins" {
  var game = game_on(bare_terrain(straight))
  expect verdict(game) == "The treaty has run its term, and it's a draw."
  _ = game.play_season(Orders { north: order_to(:dig, "M5") })
  expect verdict(game) == "The treaty has run its term. South wins by 91 fields to 89."
  _ = game.play_season(Orders { south: order_to(:dig, "C6") })
  _ = game.play_season(Orders { south: order_to(:dig, "H6") })
  expect verdict(game) == "The treaty has run its term. North wins by 91 fields to 89."
}

test "the verdict goes by the count of fields, stranded or not" {
  game = finished_random_game(each(0..20))
  north = all_fields.count(field => game.deeds.owner(field) == :north)
  expect verdict(game).ends_with(match north {
    0..=89 => "South wins by {180 - north} fields to {north}."
    90 => "it's a draw."
    else => "North wins by {north} fields to {180 - north}."
  })
}

test "a field's details" {
  var terrain = bare_terrain(oxbow, :clay)
  ground_at(edit terrain, "M5").is_wooded = true
  var game = game_on(terrain)
  _ = game.play_season(Orders { north: order_to(:reinforce, "M5"), south: order_to(:dig, "G5") })
  expect ["A1", "M5", "G5"].map(name => field_details(game, field_named(name))) == [
    "A1 is North's: rock, which never wears.",
    "M5 is North's: wooded clay and a wall, with a strength of 60.",
    "G5 is South's, stranded across the water: silt, with a strength of 14.",
  ]
}

test "the banks that the next flood will wear" {
  terrain = bare_terrain(straight)
  expect banks(game_on(terrain)) == ["The coming low flood won't wear any bank."]
  expect banks(game_on(terrain.worked(order_to(:dig, "G6")), :high)) == [
    "The coming high flood, if nobody acts:",
    "  Field  Owner  Ground            Strength  Wear",
    "  G6     South  loam and a ditch         1    12  creep",
  ]
}

test "a bank that's struck twice is listed once, with the wear of both" {
  rows = banks(game_on(bare_terrain(oxbow))).map(row => row.words().list().join(" "))
  expect rows.filter(row => row.starts_with("G5 ")) == ["G5 South loam 26 4"]
}

test "a story tells of gains, then creep with no change of owner, and then fields within reach" {
  var session = seeded_session(13, waits: 7)
  story = """
    The high flood of season 8:
      North gains L7.
      The river creeps past J7, with no change of owner.
      North can reach J7 again.
    """
  expect session.respond("wait").join("\n").contains("\n{story}\n\n")
  expect session.respond("look J7") == ["J7 is North's: silt, with a strength of 14."]
}

test "a field that crept before a cutoff put the river back is named, wherever that flood is told" {
  var session = seeded_session(3284, :north)
  for line in ["dig M6", "clear D3"] { _ = session.respond(line) }
  story = """
      South gains C3 L4 M6.
      CUTOFF! The river breaks through at L6, and the border stays behind.
      South keeps M6, stranded across the water.
      The border moved at M6 by creep, before the cutoff.
    """
  expect session.respond("dig C3").join("\n").contains("flood of season 3:\n{story}\n\n")
  for line in ["history", "map 3"] {
    expect session.respond(line).join("\n").ends_with("flood of season 3:\n{story}")
  }
}

test "a forecast names such a field too, and not one that was only stranded" {
  var session = seeded_session(848, waits: 3)
  expect session.respond("forecast")
    .join("\n")
    .contains(
      "  South keeps I3 I4, stranded across the water.\n"
        + "  The border moved at I3 by creep, before the cutoff.\nThe "
    )
}

test "several such fields are named row by row" {
  var session = seeded_session(1884, waits: 7)
  expect flood_after(edit session, "wait").last()
    == "The border moved at F7 E8 C9 by creep, before the cutoff."
}

test "a creep that a cutoff leaves on its new bank needs no more telling" {
  var session = seeded_session(13, waits: 4)
  events = flood_after(edit session, "wait")
  expect events.has("North gains I6.")
  expect events.has("CUTOFF! The river breaks through at J7, and the border stays behind.")
  expect not events.any(event => event.contains("The border moved"))
}
