// A slow, plain flood to check Terrain.flooded against. It has its own numbers and geometry, and
// shares only River.break_through with the game. Keep it so, or one slip would change both.
import random { Rng }
import ./grid { Corner, Field, all_fields }
import ./river { Heading, River, Stretch }
import ./samples { bare_terrain, bend, oxbow, straight }
import ./terrain { Aftermath, Earthwork, Flood, Ground, Shift, Soil, Strike, Terrain }

// The fields on the left and the right of water that leaves a corner, as steps from that corner.
table sides(heading: Heading) -> ((Int, Int), (Int, Int)) {
  :east  => ((0, -1), (0, 0))
  :south => ((0, 0), (-1, 0))
  :west  => ((-1, 0), (-1, -1))
  :north => ((-1, -1), (0, -1))
}

// Water that turns right swings to its left, which counts as positive.
table swing_of_turn(from: Heading, to: Heading) -> Int {
  :north | :east  => 1
  :east  | :south => 1
  :south | :west  => 1
  :west  | :north => 1
  :north | :west  => -1
  :west  | :south => -1
  :south | :east  => -1
  :east  | :north => -1
  _      | _      => 0
}

// By how many corners the turn is downstream of the stretch's start.
table weight_of_turn(distance: Int) -> Int {
  -1..=2  => 2
  -2 or 3 => 1
  else    => 0
}

table force_of(flood: Flood) -> Int {
  :low   => 1
  :high  => 2
  :great => 3
}

fn heading_between(from: Corner, to: Corner) -> Heading {
  if to.x > from.x { return :east }
  if to.x < from.x { return :west }
  if to.y > from.y { :south } else { :north }
}

fn field_near(corner: Corner, step: (Int, Int)) -> Field {
  Field.at(corner.x + step.0, corner.y + step.1) else panic("the river is in the valley")
}

fn plain_strikes(terrain: Terrain, flood: Flood) -> List<Strike> {
  course = terrain.river.course
  headings = List.filled_by(course.size - 1, at => heading_between(course[at], course[at + 1]))
  var strikes = List<Strike>(), thrown = List<Int>()
  for at, heading in headings {
    left = field_near(course[at], sides(heading).0)
    right = field_near(course[at], sides(heading).1)

    var swing = 0
    for corner in 1..headings.size {
      swing += weight_of_turn(corner - at) * swing_of_turn(headings[corner - 1], headings[corner])
    }

    if terrain.ground(left).earthwork == :ditch { swing += 6 }
    if terrain.ground(right).earthwork == :ditch { swing -= 6 }
    if at >= 2 { swing += thrown[at - 2] }
    if at >= 3 { swing += thrown[at - 3] }

    (field, facing) = if swing > 0 { (left, right) } else { (right, left) }
    thrown.push(if terrain.ground(field).earthwork == :wall { -3 * swing.sign() } else { 0 })
    if swing == 0 or field.column is 0 | 17 or field.row is 0 | 9 { continue }

    var wear = swing.abs() * force_of(flood)
    if [left, right].any(side => terrain.ground(side).is_wooded) { wear = (wear + 1) / 2 }
    stretch = Stretch { from: course[at], to: course[at + 1] }
    strikes.push(Strike { stretch, field, facing, wear })
  }

  strikes
}

// A field is a neck if the river comes to it more than once.
pub fn is_visited_twice(river: River, field: Field) -> Bool {
  river.stretches().count(stretch => {
    field.has_corner(stretch.to) and not field.has_corner(stretch.from)
  }) > 1
}

fn plain_flooded(before: Terrain, flood: Flood) -> Aftermath {
  strikes = plain_strikes(before, flood)
  var terrain = before, worn_through = List<Field>(), shifts = List<Shift>()
  for field in all_fields {
    wear = strikes.filter(strike => strike.field == field).sum(strike => strike.wear)
    remaining = before.ground(field).strength - wear
    terrain.grounds[field.index()].strength = max(remaining, 0)
    if remaining <= 0 { worn_through.push(field) }
  }

  for is_for_necks in [true, false] {
    for strike in strikes {
      if is_visited_twice(before.river, strike.field) != is_for_necks { continue }
      if not worn_through.has(strike.field) { continue }
      if not terrain.river.stretches().has(strike.stretch) { continue }
      if is_for_necks and not is_visited_twice(terrain.river, strike.field) { continue }

      worn_through.retain(field => field != strike.field)
      movement = terrain.river.break_through(strike.field)
      shifts.push(Shift { movement, field: strike.field, facing: strike.facing })
      terrain.grounds[strike.field.index()] = Ground { soil: :silt, is_wooded: false, strength: 14 }
    }
  }

  Aftermath { terrain, shifts }
}

// Far more winding, worn and built on than a game's, so that the rules often meet in one flood.
fn rough_terrain(edit rng: Rng) -> Terrain {
  var terrain = bare_terrain([straight, bend, oxbow][rng.below(3)])
  for _ in 0..rng.below(60) {
    stretch = rng.choice(terrain.river.stretches()) else panic("a river has stretches")
    field = stretch.field_on(if rng.chance(0.5) { :north } else { :south })
    if not field.is_rim() { _ = terrain.river.break_through(field) }
  }

  for edit ground in terrain.grounds {
    ground = Ground {
      soil: Soil.all[rng.below(Soil.all.size)],
      is_wooded: rng.chance(0.3),
      strength: rng.below(16),
      earthwork: if rng.chance(0.4) { Earthwork.all[rng.below(2)] } else { none },
    }
  }

  terrain
}

test "a flood agrees with the plain one" (seed: u32, floods: [Flood; 8]) {
  var rng = random.new(seed), terrain = rough_terrain(edit rng)
  for flood in floods {
    expect terrain.strikes(flood) == plain_strikes(terrain, flood)
    aftermath = terrain.flooded(flood)
    expect aftermath == plain_flooded(terrain, flood)
    terrain = aftermath.terrain
  }
}

test "rough terrain reaches the rare cases" {
  var struck_twice = 0, spared = 0, several_cutoffs = 0, spared_necks = 0, new_necks = 0
  for seed in 0..100 {
    var rng = random.new(seed)
    terrain = rough_terrain(edit rng)
    struck = plain_strikes(terrain, :high).map(strike => strike.field)
    after = plain_flooded(terrain, :high)
    if Set.of(struck).size < struck.size { struck_twice += 1 }
    if struck.any(field => after.terrain.ground(field).strength == 0) { spared += 1 }
    if after.shifts.count(shift => shift.movement == :cutoff) > 1 { several_cutoffs += 1 }

    necks = struck.filter(field => is_visited_twice(terrain.river, field))
    if necks.any(field => after.terrain.ground(field).strength == 0) { spared_necks += 1 }
    if after.shifts.any(shift => shift.movement == :cutoff and not necks.has(shift.field)) {
      new_necks += 1
    }
  }

  expect struck_twice >= 10 and spared >= 10 and several_cutoffs >= 10
  expect spared_necks >= 5 and new_necks >= 10
}
