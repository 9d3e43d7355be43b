import ./samples { bare_terrain, bend, field_named, ground_at, order_to, oxbow, straight }

fn Terrain.wear_on(self, name: Str, flood: Flood = :low) -> Int {
  @strikes(flood).filter(strike => strike.field == field_named(name)).sum(strike => strike.wear)
}

fn floods_until_a_shift(take terrain: Terrain) -> Int {
  for count in 1..100 {
    aftermath = terrain.flooded(:low)
    if not aftermath.shifts.is_empty() { return count }
    terrain = aftermath.terrain
  }

  panic("nothing gave way")
}

test "a straight river wears nothing" {
  terrain = bare_terrain(straight)
  expect terrain.flooded(each(Flood.all)) == Aftermath { terrain, shifts: [] }
}

test "a bend wears its outer bank, and harder in a larger flood" {
  terrain = bare_terrain(bend)
  expect ["G3", "H3", "I3", "J3"].map(name => terrain.wear_on(name)) == [1, 3, 3, 1]
  expect terrain.wear_on("H3", :great) == 9
  expect terrain.wear_on("H4") == 0
  expect terrain.flooded(:high).terrain.ground(field_named("H3")).strength == 26 - 6
}

test "trees on either bank halve the wear, rounding up" {
  var terrain = bare_terrain(bend)
  ground_at(edit terrain, each("H3", "H4")).is_wooded = true
  expect terrain.wear_on("H3", :high) == 3
  expect terrain.wear_on("H3", :low) == 2
  expect terrain.wear_on("I3", :high) == 6
}

test "softer ground gives way sooner" {
  expect Soil.all.map(soil => floods_until_a_shift(bare_terrain(bend, soil))) == [5, 6, 9, 14]
}

test "a field that creeps is laid down as silt on the other bank" {
  var terrain = bare_terrain(bend)
  ground_at(edit terrain, "H3") = Ground { soil: :clay, is_wooded: true, strength: 2 }
  aftermath = terrain.flooded(:low)
  field = field_named("H3")
  expect aftermath.shifts == [Shift { movement: :creep, field, facing: field_named("H4") }]
  expect aftermath.terrain.ground(field) == Ground.new(:silt)
  expect aftermath.terrain.river.bank_of(field) == :south
}

test "a field that two stretches strike takes the wear of both" {
  var terrain = bare_terrain(oxbow)
  neck = field_named("G5")
  expect terrain.strikes(:low).filter(strike => strike.field == neck).map(strike => strike.wear)
    == [2, 2]
  expect terrain.flooded(:low).terrain.ground(neck).strength == 26 - 4

  ground_at(edit terrain, "G5").strength = 4
  expect terrain.flooded(:low).shifts.map(shift => shift.field) == [neck]
}

test "necks give way first, and then the other fields from source to mouth" {
  var terrain = bare_terrain(oxbow)
  for name in ["I6", "G5", "E6"] { ground_at(edit terrain, name).strength = 1 }
  expect terrain.flooded(:low).shifts.map(shift => "{shift.field} faced {shift.facing}")
    == ["G5 faced F5", "E6 faced E5", "I6 faced I5"]
}

test "a cutoff spares the banks of the loop that it drains" {
  var terrain = bare_terrain(oxbow)
  for name in ["G5", "G2"] { ground_at(edit terrain, name).strength = 1 }
  expect terrain.wear_on("G2") > 0
  aftermath = terrain.flooded(:low)
  expect aftermath.shifts.map(shift => (shift.movement, "{shift.field}")) == [(:cutoff, "G5")]
  expect aftermath.terrain.ground(field_named("G2")).strength == 0
}

test "over many floods, the rim stands and no field gives way twice in one" (floods: [Flood; 60]) {
  var terrain = bare_terrain(oxbow, :sand)
  for flood in floods {
    aftermath = terrain.flooded(flood)
    fields = aftermath.shifts.map(shift => shift.field)
    expect Set.of(fields).size == fields.size
    expect not fields.any(field => field.is_rim())
    terrain = aftermath.terrain
  }
}

test "a wall adds strength, and throws the current at the other bank downstream" {
  before = bare_terrain(bend)
  after = before.worked(order_to(:reinforce, "I3"))
  expect after.ground(field_named("I3")).strength == 46

  // I3's stretch is followed by J3's, and then by the two that run south beside J4 and J5.
  expect ["I3", "J3", "K4", "J4", "J5"].map(name => before.wear_on(name)) == [3, 1, 0, 0, 0]
  expect ["I3", "J3", "K4", "J4", "J5"].map(name => after.wear_on(name)) == [3, 1, 0, 3, 3]
}

test "a wall doesn't heal wear" {
  worn = bare_terrain(bend).flooded(:high).terrain
  expect worn.worked(order_to(:reinforce, "H3")).ground(field_named("H3")).strength == 26 - 6 + 20
}

test "a ditch leaves a strength of 1, even in a field that had none" {
  var terrain = bare_terrain(straight)
  ground_at(edit terrain, "F5").strength = each(0, 1, 26)
  expect terrain.worked(order_to(:dig, "F5")).ground(field_named("F5")).strength == 1
}

test "a wall that the current doesn't strike throws nothing" {
  terrain = bare_terrain(bend)
  expect terrain.worked(order_to(:reinforce, "H4")).strikes(:high) == terrain.strikes(:high)
}

test "clearing trees lets the current run at full force" {
  var terrain = bare_terrain(bend)
  ground_at(edit terrain, "H4").is_wooded = true
  expect terrain.worked(order_to(:clear, "H4")) == bare_terrain(bend)
}

test "a ditch starts a bend in a straight river, on either bank" {
  order = order_to(:dig, each("F5", "F6"))
  shifts = bare_terrain(straight, :clay).worked(order).flooded(:low).shifts
  expect shifts.map(shift => (shift.movement, shift.field)) == [(:creep, order.field)]
}

test "a ditch breaches a neck" {
  aftermath = bare_terrain(oxbow, :clay).worked(order_to(:dig, "G5")).flooded(:low)
  expect aftermath.shifts.map(shift => shift.movement) == [:cutoff]
}

test "a neck breaks first, even if its loop is worn through further upstream" {
  terrain = bare_terrain("ENEENESSEEEEEEEEEEEEEE", :clay).worked(order_to(:dig, "D5"))
  expect terrain.flooded(:low).shifts.map(shift => (shift.movement, "{shift.field}"))
    == [(:cutoff, "D5")]

  shifts = terrain.worked(order_to(:dig, "D4")).flooded(:low).shifts
  expect shifts.map(shift => (shift.movement, "{shift.field}")) == [(:cutoff, "D5")]
}

fn dug_at(letters: Str, names: [Str]) -> Terrain {
  var terrain = bare_terrain(letters, :clay)
  for name in names { terrain = terrain.worked(order_to(:dig, name)) }
  terrain
}

fn Aftermath.moves(self) -> List<Text> { @shifts.map(shift => "{shift.movement} at {shift.field}") }

test "a neck is spared if an earlier cutoff has taken the water that struck it" {
  var terrain = dug_at("ENNESSSENEEESESESENNEEESENENEEEE", ["C5"])
  ground_at(edit terrain, "B6") = Ground { soil: :sand, is_wooded: true, strength: 1 }
  aftermath = terrain.flooded(:low)
  neck = field_named("B6")
  expect terrain.river.has_neck_at(neck) and aftermath.terrain.river.has_neck_at(neck)
  expect aftermath.moves() == ["cutoff at C5"]
  expect aftermath.terrain.ground(neck) == Ground { soil: :sand, is_wooded: true, strength: 0 }
}

test "a neck still breaks if an earlier cutoff has taken only some of the water that struck it" {
  var terrain = dug_at("EEEEESENEEEEESEEEENNNESSSSENNE", ["Q6"])
  ground_at(edit terrain, "P6").strength = 1
  aftermath = terrain.flooded(:low)
  strikes = terrain.strikes(:low).filter(strike => strike.field == field_named("Q6"))
  expect aftermath.moves() == ["cutoff at P6", "cutoff at Q6"]
  expect aftermath.shifts[1].facing == strikes[1].facing
}

test "a neck that was spared gets no second turn, even if creep makes it a neck again" {
  terrain = dug_at("EENEESENESEENWNEESSEEEEESEENEE", ["G4", "I4", "I3"])
  aftermath = terrain.flooded(:low)
  neck = field_named("I4")
  expect terrain.river.has_neck_at(neck) and aftermath.terrain.river.has_neck_at(neck)
  expect aftermath.moves() == ["cutoff at G4", "creep at I3"]
  expect aftermath.terrain.ground(neck).strength == 0
}

test "a ditch away from the river waits for it" {
  terrain = bare_terrain(straight).worked(order_to(:dig, "F3"))
  expect terrain.flooded(:great).terrain == terrain
}
