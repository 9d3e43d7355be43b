// The ground, and how works and floods change it. Nothing here knows who owns a field or who gave
// an order, so erosion can't favor either estate.
part proofs/turns

import ./grid { Field, field_count }
import ./river { Bank, Movement, River, Stretch }

pub table Soil | strength: Int {
  silt         | 14
  sand         | 16
  loam         | 26
  clay         | 40
}

pub type Earthwork = wall | ditch

// `strength` is how much more wear the field can take before it gives way.
pub data Ground { soil: Soil, is_wooded: Bool, strength: Size, earthwork: Earthwork? = none }

pub fn Ground.new(soil: Soil, is_wooded: Bool = false) -> Ground {
  Ground { soil, is_wooded, strength: soil.strength }
}

pub table Flood | force: Int {
  low           | 1
  high          | 2
  great         | 3
}

pub type Work = reinforce | clear | dig

pub data Order { work: Work, field: Field }

pub data Terrain { river: River, grounds: [Ground; field_count] }

// The current of one stretch, wearing at a field. `facing` is the field across the water from it.
pub data Strike { stretch: Stretch, field: Field, facing: Field, wear: Int }

// A field that gave way, and what that did to the river.
pub data Shift { movement: Movement, field: Field, facing: Field }

pub data Aftermath { terrain: Terrain, shifts: List<Shift> }

// How much each of the six turns nearest to a stretch adds to its swing, from upstream to down.
// Looking this far lets a broad bend grow, while the turns of a small kink cancel out.
const turn_weights = [1, 2, 2, 2, 2, 1]

pub const wall_strength = 20
pub const ditch_strength = 1

// The swing that a ditch draws toward itself.
const ditch_pull = 6

// The swing that a wall throws at the other bank, and how many stretches downstream it lands.
const wall_rebound = 3
const rebound_distances = [2, 3]

// More than any stretch's turns, ditches and rebounds can add up to.
const max_swing = 30

pub fn Terrain.ground(self, field: Field) -> Ground { @grounds[field.index()] }

fn Ground.worked(self, work: Work) -> Ground {
  // Each work does what rules.txt says, and nothing more.
  claim result.soil == @soil and result.is_wooded == (@is_wooded and work != :clear)
  claim match work {
    :reinforce => result.earthwork == :wall and result.strength == @strength + 20
    :clear => result.earthwork == @earthwork and result.strength == @strength
    :dig => result.earthwork == :ditch and result.strength == 1
  }

  match work {
    :reinforce => Ground { ..self, earthwork: :wall, strength: @strength + wall_strength }
    :clear => Ground { ..self, is_wooded: false }
    :dig => Ground { ..self, earthwork: :ditch, strength: ditch_strength }
  }
}

// Returns the terrain once the order, if there is one, has been carried out.
pub fn Terrain.worked(self, order: Order?) -> Terrain {
  // A work changes its own field, and nothing else.
  claim result.river == @river
  claim every field: Field {
    if order is some(given) and given.field == field {
      result.ground(field) == @ground(field).worked(given.work)
    } else {
      result.ground(field) == @ground(field)
    }
  }

  Order { work, field } = order else return self
  var terrain = self
  terrain.grounds[field.index()] = @ground(field).worked(work)
  terrain
}

// Works that are done in the same season have the same effect, whichever is done first.
pub proof fn neither_order_comes_first(terrain: Terrain, a: Order, b: Order) {
  require a.field != b.field
  claim if terrain.worked(a) returns with_a and terrain.worked(b) returns with_b {
    with_a.worked(b) == with_b.worked(a)
  }
}

// Returns how hard each stretch swings at its north bank, or if that's negative, at its south bank.
fn Terrain.swings(self, stretches: [Stretch]) -> List<Int> {
  proved require every stretch in stretches { stretch.is_in_valley() }
  claim never panics
  claim result.size == stretches.size and every swing in result { swing.abs() <= max_swing }

  var swings = List.filled(stretches.size, 0)
  for at, stretch in stretches {
    invariant swings.size == stretches.size
    invariant every other, swing in swings { swing.abs() <= swing_limit(other - at) }

    for offset, weight in turn_weights { swings[at] += weight * @river.turn(at + offset - 2) }

    north = @ground(stretch.field_on(:north)).earthwork
    south = @ground(stretch.field_on(:south)).earthwork
    if north == :ditch { swings[at] += ditch_pull }
    if south == :ditch { swings[at] -= ditch_pull }

    direction = swings[at].sign()
    if (direction > 0 and north == :wall) or (direction < 0 and south == :wall) {
      for distance in rebound_distances {
        if at + distance < swings.size { swings[at + distance] -= direction * wall_rebound }
      }
    }
  }

  swings
}

// Lists what a flood would do to the banks, from source to mouth. Each stretch strikes at most one.
pub fn Terrain.strikes(self, flood: Flood) -> List<Strike> {
  claim never panics

  // Only the river's own water wears a field, and never the rim.
  claim every strike in result {
    @river.flows_along(strike.stretch)
      and @river.runs_beside(strike.field)
      and strike.is_across_the_water()
      and strike.wear > 0
      and not strike.field.is_rim()
  }

  // The strikes run from source to mouth.
  claim every later in 1..result.size {
    @river.is_upstream(result[later - 1].stretch.from, result[later].stretch.from)
  }

  stretches = @river.stretches()
  swings = @swings(stretches)
  var strikes = List<Strike>()
  for at, stretch in stretches {
    // The last strike is upstream of the stretches that are left.
    invariant if strikes.last() is some(last) {
      @river.course.find(last.stretch.from) is some(place) and place < at
    }

    prove @river.course.find(stretch.from) == at

    swing = swings[at]
    bank: Bank = if swing > 0 { :north } else { :south }
    field = stretch.field_on(bank)
    facing = stretch.field_on(bank.opposite())
    if swing == 0 or field.is_rim() { continue }

    force = swing.abs() * flood.force
    is_slowed = @ground(field).is_wooded or @ground(facing).is_wooded
    wear = if is_slowed { force.ceil_div(2) } else { force }
    strikes.push(Strike { stretch, field, facing, wear })
  }

  strikes
}

// The flood wears all of the banks at once. Then the fields that are worn through take their turns
// to give way, necks first, and each one moves the river.
pub fn Terrain.flooded(self, flood: Flood) -> Aftermath {
  // These are the claims' own terms, which the three steps at the end never use.
  spec claimed_strikes = @strikes(flood)
  spec claimed_turns = @turns_due(claimed_strikes)

  // Whatever shape the river has got into, a flood can't stop the game.
  claim never panics

  // A field that stands takes the wear of every stretch that strikes it, and nothing else changes.
  claim every field: Field {
    if not result.shifts.any(shift => shift.field == field) {
      result.terrain.ground(field).is_worn_from(@ground(field), total_wear(claimed_strikes, field))
    }
  }

  // A field gives way only if it's worn through. It does so once, and becomes bare silt.
  claim every shift in result.shifts {
    @is_worn_through(shift.field, claimed_strikes)
      and result.terrain.ground(shift.field)
        == Ground { soil: :silt, is_wooded: false, strength: 14, earthwork: none }
  }

  claim every later in 0..result.shifts.size {
    every earlier in 0..later { result.shifts[earlier].field != result.shifts[later].field }
  }

  // A field that's a neck as the flood begins never creeps in it.
  claim every shift in result.shifts {
    if @river.has_neck_at(shift.field) { shift.movement == :cutoff }
  }

  // Each shift comes of a strike.
  claim every shift in result.shifts {
    any strike in claimed_strikes { shift.comes_of(strike) }
  }

  // The necks go first and then the other fields, each in the order of their strikes.
  claim are_in_order(result.shifts, claimed_turns)

  // The field whose turn is first always goes. Without one, the river stays put.
  claim if claimed_turns.first() is some(first) {
    result.shifts.size > 0 and result.shifts[0].comes_of(first)
  } else {
    result.shifts.is_empty() and result.terrain.river == @river
  }

  // The shifts are just the river's moves, so a cutoff is never passed off as creep.
  claim River.break_through.calls.size == result.shifts.size
  claim every River.break_through(_, field) returned movement {
    any shift in result.shifts { shift.field == field and shift.movement == movement }
  }

  // The river is left where those moves took it.
  claim result.terrain.river == moved_by(@river, result.shifts)

  strikes = @strikes(flood)
  var terrain = self
  terrain.wear_banks(strikes)
  turns = terrain.order_turns(strikes)
  proof the_turns_are_those_due(self, terrain, strikes)
  prove every strike in turns.on_necks + turns.others { strikes.has(strike) }
  shifts = terrain.move_river(turns)
  Aftermath { terrain, shifts }
}

fn Terrain.wear_banks(edit self, strikes: [Strike]) {
  proved require every strike in strikes { strike.wear > 0 }

  spec before = old self
  claim @is_worn_by(strikes, before)

  for strike in strikes {
    edit ground = @grounds[strike.field.index()]
    ground.strength = max(ground.strength - strike.wear, 0)
  }
}

// The strikes on fields that are worn through. Each list runs from source to mouth.
data Turns { on_necks: List<Strike>, others: List<Strike> }

fn Terrain.order_turns(self, strikes: [Strike]) -> Turns {
  var breaches = strikes.filter(strike => @ground(strike.field).strength == 0)
  on_necks = breaches.filter(strike => @river.has_neck_at(strike.field))
  breaches.retain(strike => not on_necks.has(strike))
  Turns { on_necks, others: breaches }
}

// Each field gives way in its turn, necks first, unless it's spared.
fn Terrain.move_river(edit self, turns: Turns) -> List<Shift> {
  proved require @is_ready_for(turns)

  // These only pass on to `flooded` what its own claims need.
  spec before = old self
  spec due = turns.on_necks + turns.others
  claim every shift in result {
    @ground(shift.field) == Ground.new(:silt)
      and (any strike in due { shift.comes_of(strike) })
      and if before.river.has_neck_at(shift.field) { shift.movement == :cutoff }
  }

  claim every field: Field {
    result.any(shift => shift.field == field) or @ground(field) == before.ground(field)
  }

  claim every later in 0..result.size {
    every earlier in 0..later { result[earlier].field != result[later].field }
  }

  claim are_in_order(result, due) and @river == moved_by(before.river, result)
  claim if due.first() is some(first) {
    result.size > 0 and result[0].comes_of(first)
  } else {
    result.is_empty() and @river == before.river
  }

  var shifts = List<Shift>()
  for at, strike in turns.on_necks + turns.others {
    // The shifts so far come of the turns so far.
    invariant are_in_order(shifts, due[..at])
    invariant shifts.is_empty() == (at == 0)
    invariant @river == moved_by(before.river, shifts)
    invariant if shifts.first() is some(shift) { shift.comes_of(due[0]) }

    // Nothing can spare the first field, since nothing has moved yet.
    prove if at == 0 {
      @river == before.river and @ground(strike.field).strength == 0
    }

    if not @is_spared(strike, was_neck: at < turns.on_necks.size) { shifts.push(@give_way(strike)) }
  }

  shifts
}

// A field is spared if the water that struck it has already moved, and so is a neck that's no
// longer one. A field that has given way has the strength of new silt, so it can't go again.
fn Terrain.is_spared(self, strike: Strike, was_neck: Bool) -> Bool {
  @ground(strike.field).strength > 0
    or not @river.flows_along(strike.stretch)
    or (was_neck and not @river.has_neck_at(strike.field))
}

fn Terrain.give_way(edit self, strike: Strike) -> Shift {
  Strike { field, facing, .. } = strike

  // allow(slow-guard): only a few fields give way in a flood.
  movement = @river.break_through(field)
  @grounds[field.index()] = Ground.new(:silt)
  Shift { movement, field, facing }
}

// The most that a stretch can swing so far, if it's this many downstream of the next one to be
// worked out. Those ahead have only had rebounds. The limits only serve to rule out overflow.
spec fn swing_limit(ahead: Int) -> Int {
  if ahead < 0 { max_swing } else { wall_rebound * (3 - ahead).clamp(0, 2) }
}

spec fn Strike.is_across_the_water(self) -> Bool {
  @field != @facing
    and @field.has_corner(@stretch.from)
    and @field.has_corner(@stretch.to)
    and @facing.has_corner(@stretch.from)
    and @facing.has_corner(@stretch.to)
}

spec fn total_wear(strikes: [Strike], field: Field) -> Int {
  strikes.sum(strike => if strike.field == field { strike.wear } else { 0 })
}

spec fn Ground.is_worn_from(self, before: Ground, wear: Int) -> Bool {
  @strength == max(before.strength - wear, 0) and self == Ground { ..before, strength: @strength }
}

spec fn Terrain.is_worn_by(self, strikes: [Strike], before: Terrain) -> Bool {
  @river == before.river and every field: Field {
    @ground(field).is_worn_from(before.ground(field), total_wear(strikes, field))
  }
}

pub spec fn Terrain.is_worn_through(self, field: Field, strikes: [Strike]) -> Bool {
  total_wear(strikes, field) >= @ground(field).strength
}

// The strikes that wear a field through, with those on necks first. Keep this apart from
// order_turns, or one slip would change both.
spec fn Terrain.turns_due(self, strikes: [Strike]) -> [Strike] {
  wearing_through = strikes.filter(strike => @is_worn_through(strike.field, strikes))
  wearing_through.filter(strike => @river.has_neck_at(strike.field))
    + wearing_through.filter(strike => not @river.has_neck_at(strike.field))
}

// Whether each turn is a strike of this river on a field with nothing left, and in the right list.
spec fn Terrain.is_ready_for(self, turns: Turns) -> Bool {
  every at, strike in turns.on_necks + turns.others {
    @river.flows_along(strike.stretch)
      and strike.is_across_the_water()
      and not strike.field.is_rim()
      and @ground(strike.field).strength == 0
      and @river.has_neck_at(strike.field) == (at < turns.on_necks.size)
  }
}

spec fn Shift.comes_of(self, strike: Strike) -> Bool {
  @field == strike.field and @facing == strike.facing
}

// The river once it has broken through each shift's field in turn.
spec fn moved_by(river: River, shifts: [Shift]) -> River {
  shift = shifts.last() else return river
  before = moved_by(river, shifts[..shifts.size - 1])
  if shift.field.is_rim() or not before.runs_beside(shift.field) { return before }
  before.after_breaking(shift.field)
}

// Whether each shift comes of a later strike than the shift before it does.
spec fn are_in_order(shifts: [Shift], strikes: [Strike]) -> Bool {
  shift = shifts.last() else return true
  strike = strikes.last() else return false
  earlier = strikes[..strikes.size - 1]
  are_in_order(shifts, earlier)
    or (shift.comes_of(strike) and are_in_order(shifts[..shifts.size - 1], earlier))
}
