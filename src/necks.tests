// When a neck gives way, and what that spares: on handmade rivers, in seeded games and in random
// ones.
import ./grid { all_fields }
import ./map { symbols_on }
import ./plain_flood { is_visited_twice }
import ./random_games { PlayedSeason, random_seasons }
import ./samples { bare_terrain, field_named, ground_at, order_to, oxbow }
import ./session { Session, flood_after, seeded_session }
import ./terrain { Aftermath, Ground, Terrain, wear_on }
import ./treaty { Estate }

test "necks give way first, and then the other fields from source to mouth" {
  var terrain = bare_terrain(oxbow)
  for name in ["I6", "G5", "E6"] { ground_at(edit terrain, name).strength = 1 }
  expect terrain.flooded(:low).shifts.map(shift => "{shift.field} faced {shift.facing}")
    == ["G5 faced F5", "E6 faced E5", "I6 faced I5"]
}

test "a cutoff spares the banks of the loop that it drains" {
  var terrain = bare_terrain(oxbow)
  for name in ["G5", "G2"] { ground_at(edit terrain, name).strength = 1 }
  expect wear_on(terrain, "G2") > 0
  aftermath = terrain.flooded(:low)
  expect aftermath.shifts.map(shift => (shift.movement, "{shift.field}")) == [(:cutoff, "G5")]
  expect aftermath.terrain.ground(field_named("G2")).strength == 0
}

test "a ditch breaches a neck" {
  aftermath = bare_terrain(oxbow, :clay).worked(order_to(:dig, "G5")).flooded(:low)
  expect aftermath.shifts.map(shift => shift.movement) == [:cutoff]
}

test "a neck breaks first, even if its loop is worn through further upstream" {
  terrain = bare_terrain("ENEENESSEEEEEEEEEEEEEE", :clay).worked(order_to(:dig, "D5"))
  expect terrain.flooded(:low).shifts.map(shift => (shift.movement, "{shift.field}"))
    == [(:cutoff, "D5")]

  shifts = terrain.worked(order_to(:dig, "D4")).flooded(:low).shifts
  expect shifts.map(shift => (shift.movement, "{shift.field}")) == [(:cutoff, "D5")]
}

fn dug_at(letters: Str, names: [Str]) -> Terrain {
  var terrain = bare_terrain(letters, :clay)
  for name in names { terrain = terrain.worked(order_to(:dig, name)) }
  terrain
}

fn Aftermath.moves(self) -> List<Text> { @shifts.map(shift => "{shift.movement} at {shift.field}") }

test "a neck is spared if an earlier cutoff has taken the water that struck it" {
  var terrain = dug_at("ENNESSSENEEESESESENNEEESENENEEEE", ["C5"])
  ground_at(edit terrain, "B6") = Ground { soil: :sand, is_wooded: true, strength: 1 }
  aftermath = terrain.flooded(:low)
  neck = field_named("B6")
  expect terrain.river.has_neck_at(neck) and aftermath.terrain.river.has_neck_at(neck)
  expect aftermath.moves() == ["cutoff at C5"]
  expect aftermath.terrain.ground(neck) == Ground { soil: :sand, is_wooded: true, strength: 0 }
}

test "a neck still breaks if an earlier cutoff has taken only some of the water that struck it" {
  var terrain = dug_at("EEEEESENEEEEESEEEENNNESSSSENNE", ["Q6"])
  ground_at(edit terrain, "P6").strength = 1
  aftermath = terrain.flooded(:low)
  strikes = terrain.strikes(:low).filter(strike => strike.field == field_named("Q6"))
  expect aftermath.moves() == ["cutoff at P6", "cutoff at Q6"]
  expect aftermath.shifts[1].facing == strikes[1].facing
}

test "a neck that was spared gets no second turn, even if creep makes it a neck again" {
  terrain = dug_at("EENEESENESEENWNEESSEEEEESEENEE", ["G4", "I4", "I3"])
  aftermath = terrain.flooded(:low)
  neck = field_named("I4")
  expect terrain.river.has_neck_at(neck) and aftermath.terrain.river.has_neck_at(neck)
  expect aftermath.moves() == ["cutoff at G4", "creep at I3"]
  expect aftermath.terrain.ground(neck).strength == 0
}

fn Session.field_counts(self) -> (Int, Int) {
  (@game().deeds.held_by(:north), @game().deeds.held_by(:south))
}

test "a dug neck breaks before its loop can creep" {
  var session = seeded_session(194, waits: 4)
  expect session.respond("forecast dig D5").has("  South keeps D4, stranded across the water.")
  expect flood_after(edit session, "dig D5") == [
    "CUTOFF! The river breaks through at D5, and the border stays behind.",
    "South keeps D4, stranded across the water.",
  ]
  expect session.field_counts() == (92, 88)
  expect session.respond("look D4")
    == ["D4 is South's, stranded across the water: silt, with a strength of 0."]
}

test "a neck that nobody dug breaks first too, as the banks and the map foretell" {
  var session = seeded_session(59, waits: 7)
  rows = session.respond("banks")
  expect rows.any(row => row.starts_with("  O5 ") and row.ends_with("cutoff"))
  expect rows.any(row => row.starts_with("  O4 ") and row[row.size - 1].is_digit())

  lines = session.respond("map")
  expect symbols_on(lines, field_named("O5")).has('!')
  expect not symbols_on(lines, field_named("O4")).has('!')

  expect flood_after(edit session, "wait") == [
    "North gains F7 J9.",
    "South gains N4.",
    "CUTOFF! The river breaks through at O5, and the border stays behind.",
    "South keeps O4, stranded across the water.",
  ]
  expect session.field_counts() == (103, 77)
}

test "a neck is spared if an earlier cutoff has left it no longer a neck" {
  var session = seeded_session(38, waits: 6)
  expect flood_after(edit session, "dig B6") == [
    "North gains M4 N7.",
    "CUTOFF! The river breaks through at B5, and the border stays behind.",
    "South keeps B3 C3 B4 B5, stranded across the water.",
  ]
  expect session.respond("look B6") == ["B6 is South's: sand and a ditch, with a strength of 0."]
}

test "a field that becomes a neck during a flood gives way as a cutoff" {
  var session = seeded_session(367, waits: 7)
  expect flood_after(edit session, "wait") == [
    "North gains N7.",
    "South gains C4.",
    "CUTOFF! The river breaks through at C5, and the border stays behind.",
    "South keeps C4 C5, stranded across the water.",
    "The border moved at C4 by creep, before the cutoff.",
  ]
  expect session.field_counts() == (95, 85)
}

test "a neck on the map never changes hands in the coming flood" {
  var breached_count = 0
  for seed in 0..40 {
    for played in random_seasons(seed) {
      PlayedSeason { before, shifts, after, .. } = played
      for field in all_fields {
        if not is_visited_twice(before.terrain.river, field) { continue }
        expect after.deeds.owner(field) == before.deeds.owner(field)
        if shifts.any(shift => shift.field == field) { breached_count += 1 }
      }
    }
  }

  expect breached_count >= 20
}

// The advice in rules.txt, on every neck that either estate could dig.
test "a dug neck gives way only if it's struck, which one that's touched only at corners never is" {
  var corners_only_count = 0, broken_count = 0
  for seed in 0..20 {
    for played in random_seasons(seed) {
      game = played.before
      (river, flood) = (game.terrain.river, game.almanac[game.seasons_played])
      for order in Estate.all.flat_map(estate => game.allowed_orders(estate)) {
        if order.work != :dig or not is_visited_twice(river, order.field) { continue }
        dug = game.terrain.worked(order)
        is_struck = dug.strikes(flood).any(strike => strike.field == order.field)
        if not river.runs_beside(order.field) {
          expect not is_struck
          corners_only_count += 1
        }

        if dug.flooded(flood).shifts.any(shift => shift.field == order.field) {
          expect is_struck
          broken_count += 1
        }
      }
    }
  }

  expect corners_only_count >= 20 and broken_count >= 20
}
