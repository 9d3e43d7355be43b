import ./samples { bare_terrain, bend, field_named, oxbow, straight }

fn Terrain.wear_on(self, name: Str, flood: Flood = :low) -> Int {
  @strikes(flood).filter(strike => strike.field == field_named(name)).sum(strike => strike.wear)
}

fn Terrain.named(self, name: Str) -> edit Ground { @grounds[field_named(name).index()] }

fn floods_until_a_shift(take terrain: Terrain) -> Int {
  for count in 1..100 {
    aftermath = terrain.flooded(:low)
    if not aftermath.shifts.is_empty() { return count }
    terrain = aftermath.terrain
  }

  panic("nothing gave way")
}

test "a straight river wears nothing" {
  terrain = bare_terrain(straight)
  expect terrain.flooded(each(Flood.all)) == Aftermath { terrain, shifts: [] }
}

test "a bend wears its outer bank, and harder in a larger flood" {
  terrain = bare_terrain(bend)
  expect ["G3", "H3", "I3", "J3"].map(name => terrain.wear_on(name)) == [1, 3, 3, 1]
  expect terrain.wear_on("H3", :great) == 9
  expect terrain.wear_on("H4") == 0
  expect terrain.flooded(:high).terrain.ground(field_named("H3")).strength == 26 - 6
}

test "trees on either bank halve the wear, rounding up" {
  var terrain = bare_terrain(bend)
  terrain.named(each("H3", "H4")).is_wooded = true
  expect terrain.wear_on("H3", :high) == 3
  expect terrain.wear_on("H3", :low) == 2
  expect terrain.wear_on("I3", :high) == 6
}

test "softer ground gives way sooner" {
  expect Soil.all.map(soil => floods_until_a_shift(bare_terrain(bend, soil))) == [5, 6, 9, 14]
}

test "a field that creeps is laid down as silt on the other bank" {
  var terrain = bare_terrain(bend)
  terrain.named("H3") = Ground { soil: :clay, is_wooded: true, strength: 2 }
  aftermath = terrain.flooded(:low)
  field = field_named("H3")
  expect aftermath.shifts == [Shift { movement: :creep, field, facing: field_named("H4") }]
  expect aftermath.terrain.ground(field) == Ground.new(:silt)
  expect aftermath.terrain.river.bank_of(field) == :south
}

test "a cutoff spares the banks of the loop that it drains" {
  var terrain = bare_terrain(oxbow)
  for name in ["G5", "G2"] { terrain.named(name).strength = 1 }
  expect terrain.wear_on("G2") > 0
  aftermath = terrain.flooded(:low)
  expect aftermath.shifts.map(shift => (shift.movement, "{shift.field}")) == [(:cutoff, "G5")]
}

test "over many floods, the rim stands and no field gives way twice in one" (floods: [Flood; 60]) {
  var terrain = bare_terrain(oxbow, :sand)
  for flood in floods {
    aftermath = terrain.flooded(flood)
    fields = aftermath.shifts.map(shift => shift.field)
    expect Set.of(fields).size == fields.size
    expect not fields.any(field => field.is_rim())
    terrain = aftermath.terrain
  }
}
