// Draws the valley for a new game. The same seed always gives the same valley.
import random { Rng }
import ./game { Game, Orders, season_count }
import ./grid { Field, all_fields, field_count, width }
import ./river { Heading, River }
import ./terrain { Flood, Ground, Soil, Terrain }

const candidate_count = 20
const patch_count = 45
const wooded_share = 0.3
const patch_soils: [Soil; 3] = [:sand, :loam, :clay]
const flood_odds: [Flood; 4] = [:low, :high, :high, :great]

// Soil lies in patches, and each field has the soil of the nearest.
data Patch { center: Field, soil: Soil }

// Of several valleys, this picks the one that would end most evenly if nobody lifted a spade.
pub fn new_game(seed: Int) -> Game {
  var rng = random.new(seed), candidates = List<Game>()
  for _ in 0..candidate_count { candidates.push(draw_game(edit rng)) }
  candidates.min_by(game => untended_lead(game).abs()) else panic("there are candidates")
}

fn untended_lead(take game: Game) -> Int {
  while not game.is_over() { _ = game.play_season(Orders {}) }
  game.lead(:north)
}

fn draw_game(edit rng: Rng) -> Game {
  var almanac = [Flood.low; season_count]
  for edit flood in almanac { flood = flood_odds[rng.below(flood_odds.size)] }
  river = draw_river(edit rng)
  Game.new(Terrain { river, grounds: draw_grounds(edit rng) }, almanac)
}

// The river makes four bends. The last two are the first two turned about the valley's center, so
// each bank has half of the fields.
fn draw_river(edit rng: Rng) -> River {
  out: Heading = if rng.chance(0.5) { :north } else { :south }
  back: Heading = if out == :north { :south } else { :north }
  first_width = rng.between(3, 5)
  first_depth = rng.between(1, 2)
  second_depth = rng.between(1, 2)

  var half: List<Heading> = [:east]
  half.grow_by(first_depth, out)
  half.grow_by(first_width, :east)
  half.grow_by(first_depth + second_depth, back)
  half.grow_by(width / 2 - 1 - first_width, :east)
  half.grow_by(second_depth, out)
  River.follow(half + half.reversed()) else panic("the bends fit in the valley")
}

fn draw_grounds(edit rng: Rng) -> [Ground; field_count] {
  var patches = List<Patch>(), grounds = [Ground.new(:loam); field_count]
  for _ in 0..patch_count {
    center = all_fields[rng.below(all_fields.size)]
    patches.push(Patch { center, soil: patch_soils[rng.below(patch_soils.size)] })
  }

  for field in all_fields {
    nearest =
      patches.min_by(patch => steps_between(patch.center, field)) else panic("there are patches")
    is_wooded = not field.is_rim() and rng.chance(wooded_share)
    grounds[field.index()] = Ground.new(nearest.soil, is_wooded)
  }

  grounds
}

fn steps_between(a: Field, b: Field) -> Int { (a.column - b.column).abs() + (a.row - b.row).abs() }
