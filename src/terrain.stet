// The ground, and how works and floods change it. Nothing here knows who owns a field or who gave
// an order, so erosion can't favor either estate.
import ./grid { Field, field_count }
import ./river { Bank, Movement, River, Stretch }

pub table Soil | strength: Int {
  silt         | 14
  sand         | 16
  loam         | 26
  clay         | 40
}

pub type Earthwork = wall | ditch

// `strength` is how much more wear the field can take before it gives way.
pub data Ground { soil: Soil, is_wooded: Bool, strength: Size, earthwork: Earthwork? = none }

pub fn Ground.new(soil: Soil, is_wooded: Bool = false) -> Ground {
  Ground { soil, is_wooded, strength: soil.strength }
}

pub table Flood | force: Int {
  low           | 1
  high          | 2
  great         | 3
}

pub type Work = reinforce | clear | dig

pub data Order { work: Work, field: Field }

pub data Terrain { river: River, grounds: [Ground; field_count] }

// The current of one stretch, wearing at a field. `facing` is the field across the water from it.
pub data Strike { stretch: Stretch, field: Field, facing: Field, wear: Int }

// A field that gave way, and what that did to the river.
pub data Shift { movement: Movement, field: Field, facing: Field }

pub data Aftermath { terrain: Terrain, shifts: List<Shift> }

// How much each of the six turns nearest to a stretch adds to its swing, from upstream to down.
// Looking this far lets a broad bend grow, while the turns of a small kink cancel out.
const turn_weights = [1, 2, 2, 2, 2, 1]

pub const wall_strength = 20
pub const ditch_strength = 1

// The swing that a ditch draws toward itself.
const ditch_pull = 6

// The swing that a wall throws at the other bank, and how many stretches downstream it lands.
const wall_rebound = 3
const rebound_distances = [2, 3]

pub fn Terrain.ground(self, field: Field) -> Ground { @grounds[field.index()] }

fn Ground.worked(self, work: Work) -> Ground {
  // Each work does what rules.txt says, and nothing more.
  claim result.soil == @soil and result.is_wooded == (@is_wooded and work != :clear)
  claim match work {
    :reinforce => result.earthwork == :wall and result.strength == @strength + 20
    :clear => result.earthwork == @earthwork and result.strength == @strength
    :dig => result.earthwork == :ditch and result.strength == 1
  }

  match work {
    :reinforce => Ground { ..self, earthwork: :wall, strength: @strength + wall_strength }
    :clear => Ground { ..self, is_wooded: false }
    :dig => Ground { ..self, earthwork: :ditch, strength: ditch_strength }
  }
}

// Returns the terrain once the order, if there is one, has been carried out.
pub fn Terrain.worked(self, order: Order?) -> Terrain {
  // A work changes its own field, and nothing else.
  claim result.river == @river
  claim every field: Field {
    if order is some(given) and given.field == field {
      result.ground(field) == @ground(field).worked(given.work)
    } else {
      result.ground(field) == @ground(field)
    }
  }

  Order { work, field } = order else return self
  var terrain = self
  terrain.grounds[field.index()] = @ground(field).worked(work)
  terrain
}

// Works that are done in the same season have the same effect, whichever is done first.
pub proof fn neither_order_comes_first(terrain: Terrain, a: Order, b: Order) {
  require a.field != b.field
  claim if terrain.worked(a) returns with_a and terrain.worked(b) returns with_b {
    with_a.worked(b) == with_b.worked(a)
  }
}

// Returns how hard each stretch swings at its north bank, or if that's negative, at its south bank.
fn Terrain.swings(self, stretches: [Stretch]) -> List<Int> {
  var swings = List.filled(stretches.size, 0)
  for at, stretch in stretches {
    for offset, weight in turn_weights { swings[at] += weight * @river.turn(at + offset - 2) }

    north = @ground(stretch.field_on(:north)).earthwork
    south = @ground(stretch.field_on(:south)).earthwork
    if north == :ditch { swings[at] += ditch_pull }
    if south == :ditch { swings[at] -= ditch_pull }

    direction = swings[at].sign()
    if (direction > 0 and north == :wall) or (direction < 0 and south == :wall) {
      for distance in rebound_distances {
        if at + distance < swings.size { swings[at + distance] -= direction * wall_rebound }
      }
    }
  }

  swings
}

// Lists what a flood would do to the banks, from source to mouth. Each stretch strikes at most one.
pub fn Terrain.strikes(self, flood: Flood) -> List<Strike> {
  stretches = @river.stretches()
  swings = @swings(stretches)
  var strikes = List<Strike>()
  for at, stretch in stretches {
    swing = swings[at]
    bank: Bank = if swing > 0 { :north } else { :south }
    field = stretch.field_on(bank)
    facing = stretch.field_on(bank.opposite())
    if swing == 0 or field.is_rim() { continue }

    force = swing.abs() * flood.force
    is_slowed = @ground(field).is_wooded or @ground(facing).is_wooded
    wear = if is_slowed { force.ceil_div(2) } else { force }
    strikes.push(Strike { stretch, field, facing, wear })
  }

  strikes
}

// The flood wears all of the banks at once. Then the fields that are worn through give way, from
// source to mouth, unless the water that struck them has already moved.
pub fn Terrain.flooded(self, flood: Flood) -> Aftermath {
  strikes = @strikes(flood)
  var terrain = self, shifts = List<Shift>()
  for strike in strikes {
    edit ground = terrain.grounds[strike.field.index()]
    ground.strength = max(ground.strength - strike.wear, 0)
  }

  for strike in strikes {
    field = strike.field
    if terrain.ground(field).strength > 0 or not terrain.river.flows_along(strike.stretch) {
      continue
    }

    // allow(slow-guard): only a few fields give way in a flood.
    movement = terrain.river.break_through(field)
    terrain.grounds[field.index()] = Ground.new(:silt)
    shifts.push(Shift { movement, field, facing: strike.facing })
  }

  Aftermath { terrain, shifts }
}
