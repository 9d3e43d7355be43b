import ./samples { bare_terrain, bend, field_named, ground_at, order_to, oxbow, straight }

pub fn wear_on(terrain: Terrain, name: Str, flood: Flood = :low) -> Int {
  terrain.strikes(flood)
    .filter(strike => strike.field == field_named(name))
    .sum(strike => strike.wear)
}

fn floods_until_a_shift(take terrain: Terrain) -> Int {
  for count in 1..100 {
    aftermath = terrain.flooded(:low)
    if not aftermath.shifts.is_empty() { return count }
    terrain = aftermath.terrain
  }

  panic("nothing gave way")
}

test "a straight river wears nothing" {
  terrain = bare_terrain(straight)
  expect terrain.flooded(each(Flood.all)) == Aftermath { terrain, shifts: [] }
}

test "a bend wears its outer bank, and harder in a larger flood" {
  terrain = bare_terrain(bend)
  expect ["G3", "H3", "I3", "J3"].map(name => wear_on(terrain, name)) == [1, 3, 3, 1]
  expect wear_on(terrain, "H3", :great) == 9
  expect wear_on(terrain, "H4") == 0
  expect terrain.flooded(:high).terrain.ground(field_named("H3")).strength == 26 - 6
}

test "trees on either bank halve the wear, rounding up" {
  var terrain = bare_terrain(bend)
  ground_at(edit terrain, each("H3", "H4")).is_wooded = true
  expect wear_on(terrain, "H3", :high) == 3
  expect wear_on(terrain, "H3", :low) == 2
  expect wear_on(terrain, "I3", :high) == 6
}

test "softer ground gives way sooner" {
  expect Soil.all.map(soil => floods_until_a_shift(bare_terrain(bend, soil))) == [5, 6, 9, 14]
}

test "a field that creeps is laid down as silt on the other bank" {
  var terrain = bare_terrain(bend)
  ground_at(edit terrain, "H3") = Ground { soil: :clay, is_wooded: true, strength: 2 }
  aftermath = terrain.flooded(:low)
  field = field_named("H3")
  expect aftermath.shifts == [Shift { movement: :creep, field, facing: field_named("H4") }]
  expect aftermath.terrain.ground(field) == Ground.new(:silt)
  expect aftermath.terrain.river.bank_of(field) == :south
}

test "a field that two stretches strike takes the wear of both" {
  var terrain = bare_terrain(oxbow)
  neck = field_named("G5")
  expect terrain.strikes(:low).filter(strike => strike.field == neck).map(strike => strike.wear)
    == [2, 2]
  expect terrain.flooded(:low).terrain.ground(neck).strength == 26 - 4

  ground_at(edit terrain, "G5").strength = 4
  expect terrain.flooded(:low).shifts.map(shift => shift.field) == [neck]
}

test "over many floods, the rim stands and no field gives way twice in one" (floods: [Flood; 60]) {
  var terrain = bare_terrain(oxbow, :sand)
  for flood in floods {
    aftermath = terrain.flooded(flood)
    fields = aftermath.shifts.map(shift => shift.field)
    expect Set.of(fields).size == fields.size
    expect not fields.any(field => field.is_rim())
    terrain = aftermath.terrain
  }
}

test "a wall adds strength, and throws the current at the other bank downstream" {
  before = bare_terrain(bend)
  after = before.worked(order_to(:reinforce, "I3"))
  expect after.ground(field_named("I3")).strength == 46

  // I3's stretch is followed by J3's, and then by the two that run south beside J4 and J5.
  expect ["I3", "J3", "K4", "J4", "J5"].map(name => wear_on(before, name)) == [3, 1, 0, 0, 0]
  expect ["I3", "J3", "K4", "J4", "J5"].map(name => wear_on(after, name)) == [3, 1, 0, 3, 3]
}

test "a wall doesn't heal wear" {
  worn = bare_terrain(bend).flooded(:high).terrain
  expect worn.worked(order_to(:reinforce, "H3")).ground(field_named("H3")).strength == 26 - 6 + 20
}

test "a ditch leaves a strength of 1, even in a field that had none" {
  var terrain = bare_terrain(straight)
  ground_at(edit terrain, "F5").strength = each(0, 1, 26)
  expect terrain.worked(order_to(:dig, "F5")).ground(field_named("F5")).strength == 1
}

test "a wall that the current doesn't strike throws nothing" {
  terrain = bare_terrain(bend)
  expect terrain.worked(order_to(:reinforce, "H4")).strikes(:high) == terrain.strikes(:high)
}

test "clearing trees lets the current run at full force" {
  var terrain = bare_terrain(bend)
  ground_at(edit terrain, "H4").is_wooded = true
  expect terrain.worked(order_to(:clear, "H4")) == bare_terrain(bend)
}

test "a ditch starts a bend in a straight river, on either bank" {
  order = order_to(:dig, each("F5", "F6"))
  shifts = bare_terrain(straight, :clay).worked(order).flooded(:low).shifts
  expect shifts.map(shift => (shift.movement, shift.field)) == [(:creep, order.field)]
}

test "a ditch away from the river waits for it" {
  terrain = bare_terrain(straight).worked(order_to(:dig, "F3"))
  expect terrain.flooded(:great).terrain == terrain
}
