// The ground, and how floods wear it away. Nothing here knows who owns what, so erosion can't favor
// either estate.
import ./grid { Field, field_count }
import ./river { Bank, Movement, River, Stretch }

pub table Soil | strength: Int {
  silt         | 14
  sand         | 16
  loam         | 26
  clay         | 40
}

// `strength` is how much more wear the field can take before it gives way.
pub data Ground { soil: Soil, is_wooded: Bool, strength: Size }

pub fn Ground.new(soil: Soil, is_wooded: Bool = false) -> Ground {
  Ground { soil, is_wooded, strength: soil.strength }
}

pub table Flood | force: Int {
  low           | 1
  high          | 2
  great         | 3
}

pub data Terrain { river: River, grounds: [Ground; field_count] }

// The current of one stretch, wearing at a field. `facing` is the field across the water from it.
pub data Strike { stretch: Stretch, field: Field, facing: Field, wear: Int }

// A field that gave way, and what that did to the river.
pub data Shift { movement: Movement, field: Field, facing: Field }

pub data Aftermath { terrain: Terrain, shifts: List<Shift> }

// How much each of the six turns nearest to a stretch adds to its swing, from upstream to down.
// Looking this far lets a broad bend grow, while the turns of a small kink cancel out.
const turn_weights = [1, 2, 2, 2, 2, 1]

pub fn Terrain.ground(self, field: Field) -> Ground { @grounds[field.index()] }

// Returns how hard the bends swing each stretch at its north bank, or if negative at its south.
fn Terrain.swings(self) -> List<Int> {
  List.filled_by(@river.course.size - 1, at => {
    var swing = 0
    for offset, weight in turn_weights { swing += weight * @river.turn(at + offset - 2) }
    swing
  })
}

// Lists what a flood would do to the banks, from source to mouth. Each stretch strikes at most one.
pub fn Terrain.strikes(self, flood: Flood) -> List<Strike> {
  swings = @swings()
  var strikes = List<Strike>()
  for at, stretch in @river.stretches() {
    swing = swings[at]
    bank: Bank = if swing > 0 { :north } else { :south }
    field = stretch.field_on(bank)
    facing = stretch.field_on(bank.opposite())
    if swing == 0 or field.is_rim() { continue }

    force = swing.abs() * flood.force
    is_slowed = @ground(field).is_wooded or @ground(facing).is_wooded
    wear = if is_slowed { force.ceil_div(2) } else { force }
    strikes.push(Strike { stretch, field, facing, wear })
  }

  strikes
}

// The flood wears all of the banks at once. Then the fields that are worn through give way, from
// source to mouth, unless the water that struck them has already moved.
pub fn Terrain.flooded(self, flood: Flood) -> Aftermath {
  strikes = @strikes(flood)
  var terrain = self, shifts = List<Shift>()
  for strike in strikes {
    edit ground = terrain.grounds[strike.field.index()]
    ground.strength = max(ground.strength - strike.wear, 0)
  }

  for strike in strikes {
    field = strike.field
    if terrain.ground(field).strength > 0 or not terrain.river.flows_along(strike.stretch) {
      continue
    }

    movement = terrain.river.break_through(field)
    terrain.grounds[field.index()] = Ground.new(:silt)
    shifts.push(Shift { movement, field, facing: strike.facing })
  }

  Aftermath { terrain, shifts }
}
