// Rivers, fields and games for the other tests.
import ./game { Game, season_count }
import ./grid { Field, field_count }
import ./river { Heading, River }
import ./terrain { Flood, Ground, Order, Soil, Terrain, Work }

// Reads headings such as "EENE".
pub fn headings(letters: Str) -> List<Heading> {
  letters.lower_ascii().bytes.map(letter => {
    Heading.all.first_where(heading => heading.name[0] == letter) else panic("not a heading")
  })
}

pub fn river_along(letters: Str) -> River {
  River.follow(headings(letters)) else panic("not a river")
}

pub fn field_named(name: Str) -> Field { Field.parse(name) else panic("not a field") }

pub fn order_to(work: Work, name: Str) -> Order { Order { work, field: field_named(name) } }

pub fn bare_terrain(letters: Str, soil: Soil = :loam) -> Terrain {
  Terrain { river: river_along(letters), grounds: [Ground.new(soil); field_count] }
}

pub fn ground_at(terrain: Terrain, name: Str) -> edit Ground {
  terrain.grounds[field_named(name).index()]
}

pub fn game_on(take terrain: Terrain, flood: Flood = :low) -> Game {
  Game.new(terrain, [flood; season_count])
}

pub const straight = "EEEEEEEEEEEEEEEEEE"

// One broad bend to the north, around G4 to J5.
pub const bend = "EEEEEENNEEEESSEEEEEEEE"

// A loop to the north, around F3 to H4, whose neck is G5.
pub const oxbow = "EEEEEENWNNEEESSWSEEEEEEEEEEE"

// The river wears H3 through in the given season, unless North builds a wall. All else holds.
pub fn game_with_h3_lost_in(season: Size) -> Game {
  var terrain = bare_terrain(bend)
  for edit ground in terrain.grounds { ground.strength = 1000 }
  ground_at(edit terrain, "H3").strength = 3 * season
  game_on(terrain)
}
