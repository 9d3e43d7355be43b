// A game: what each estate may order, and how a season passes.
import ./grid { Field, all_fields }
import ./terrain { Flood, Order, Shift, Terrain, Work }
import ./treaty { Deeds, Estate }

pub const season_count = 16
pub const starting_timber = 4

pub type SeasonsPlayed = Int where 0 <= it <= season_count

// The almanac gives each season's flood. How much of it a player is shown depends on the computer's
// foresight, and may be all of it.
pub type Game {
  pub readonly terrain: Terrain,
  pub readonly deeds: Deeds,
  pub readonly almanac: [Flood; season_count],
  pub readonly seasons_played: SeasonsPlayed = 0,
  timber_stocks: [Size; 2] = [starting_timber; 2],
}

// An estate with no order waits.
pub data Orders { north: Order? = none, south: Order? = none }

pub table Refusal | reason: Str {
  not_owned       | "isn't yours"
  rim             | "is rock"
  stranded        | "is stranded across the water, where your crew can't go"
  no_trees        | "has no trees to clear"
  already_built   | "already has a wall or a ditch"
  inland          | "isn't on the river's bank"
  no_timber       | "needs more timber than you have. Clear some trees first"
}

// The timber that a work brings in, which is negative if it uses some.
pub table timber_from(work: Work) -> Int {
  :reinforce => -2
  :clear     => 3
  :dig       => -1
}

const orders_from_north: List<Order> =
  all_fields.flat_map(field => { Work.all.map(work => Order { work, field }) })

const orders_from_south: List<Order> =
  orders_from_north.map(order => Order { ..order, field: order.field.mirrored() })

pub fn Orders.of(self, estate: Estate) -> Order? {
  if estate == :north { @north } else { @south }
}

pub fn Orders.only(estate: Estate, order: Order?) -> Orders {
  if estate == :north { Orders { north: order } } else { Orders { south: order } }
}

pub fn Game.new(take terrain: Terrain, almanac: [Flood; season_count]) -> Game {
  deeds = Deeds.along(terrain.river)
  Game { terrain, deeds, almanac }
}

pub fn Game.timber(self, estate: Estate) -> Size { @timber_stocks[Int(estate)] }

pub fn Game.seasons_left(self) -> Int { season_count - @seasons_played }

pub fn Game.is_over(self) -> Bool { @seasons_played == season_count }

// How many more fields the estate holds than its rival.
pub fn Game.lead(self, estate: Estate) -> Int {
  @deeds.held_by(estate) - @deeds.held_by(estate.rival())
}

pub fn Game.is_stranded(self, field: Field) -> Bool { @deeds.is_stranded(field, @terrain.river) }

// Returns why the estate can't give this order, or none if it can.
pub fn Game.refusal(self, estate: Estate, order: Order) -> Refusal? {
  // Nobody works a rival's land, or spends timber that they don't have.
  claim if result is none {
    @deeds.owner(order.field) == estate and @timber(estate) + timber_from(order.work) >= 0
  }

  // An order is allowed exactly when the estate can reach the field, use it and pay.
  spec land = @terrain.ground(order.field)
  spec is_workable = @deeds.owner(order.field) == estate
    and @terrain.river.bank_of(order.field) == estate.home
    and 0 < order.field.column < 17
    and 0 < order.field.row < 9
  claim (result is none)
    == (is_workable and match order.work {
      :reinforce =>
        land.earthwork is none and @timber(estate) >= 2 and @terrain.river.runs_beside(order.field)
      :clear => land.is_wooded
      :dig => land.earthwork is none and @timber(estate) >= 1
    })

  Order { work, field } = order
  ground = @terrain.ground(field)
  if @deeds.owner(field) != estate { return :not_owned }
  if field.is_rim() { return :rim }
  if @is_stranded(field) { return :stranded }
  if work == :clear and not ground.is_wooded { return :no_trees }
  if work != :clear and ground.earthwork is not none { return :already_built }
  if work == :reinforce and not @terrain.river.runs_beside(field) { return :inland }
  if @timber(estate) + timber_from(work) < 0 { return :no_timber }
  none
}

// Waiting is always allowed.
pub fn Game.allows(self, estate: Estate, order: Order?) -> Bool {
  given = order else return true
  @refusal(estate, given) is none
}

// The list starts from the estate's own rim, so that the computer breaks ties alike on both banks.
pub fn Game.allowed_orders(self, estate: Estate) -> List<Order> {
  claim every order in result { @refusal(estate, order) is none }

  orders = if estate == :north { orders_from_north } else { orders_from_south }
  orders.filter(order => @refusal(estate, order) is none)
}

// Carries out both estates' orders, and then the flood comes. Returns how the river shifted.
pub fn Game.play_season(edit self, orders: Orders) -> List<Shift> {
  require not @is_over()
  require @allows(:north, orders.north) and @allows(:south, orders.south)
  proved require not @is_over()

  // No caller gives an order that the rules refuse, even if `allows` were to let it through.
  proved require if orders.north is some(order) { @refusal(:north, order) is none }
  proved require if orders.south is some(order) { @refusal(:south, order) is none }

  // Erosion depends on the ground, the works and the flood, and not on whose they are.
  spec before = old self
  spec flood = before.almanac[before.seasons_played]
  claim @terrain == before.terrain.worked(orders.north).worked(orders.south).flooded(flood).terrain
  claim result == before.terrain.worked(orders.north).worked(orders.south).flooded(flood).shifts

  // Each estate pays for its own order, at the same price. The floods to come stay as they were.
  claim @timber(:north) == before.timber(:north) - price_of(orders.north)
  claim @timber(:south) == before.timber(:south) - price_of(orders.south)
  claim @seasons_played == before.seasons_played + 1 and @almanac == before.almanac

  // The new deeds depend on the old ones and the shifts, and on nothing else.
  claim @deeds == before.deeds.settled(result)

  // A field changes hands only by creeping, whatever is cut off in the same flood.
  claim every field: Field {
    @deeds.owner(field) == before.deeds.owner(field)
      or any shift in result { shift.movement == :creep and shift.field == field }
  }

  // Whatever the shifts say, nobody loses rock, a neck on the map that they gave their order by, or
  // a field that the water didn't wear through.
  spec with_works = before.terrain.worked(orders.north).worked(orders.south)
  claim every field: Field {
    if @deeds.owner(field) != before.deeds.owner(field) {
      not field.is_rim()
        and before.terrain.river.runs_beside(field)
        and not before.terrain.river.has_neck_at(field)
        and with_works.is_worn_through(field, with_works.strikes(flood))
    }
  }

  // Every field that creeps goes to whoever owned the field that faced it.
  claim every shift in result {
    if shift.movement == :creep
        and not result.any(other => other.movement == :creep and other.field == shift.facing) {
      @deeds.owner(shift.field) == before.deeds.owner(shift.facing)
    }
  }

  for estate in Estate.all {
    if orders.of(estate) is some(order) { @timber_stocks[Int(estate)] += timber_from(order.work) }
  }

  worked = @terrain.worked(orders.north).worked(orders.south)
  aftermath = worked.flooded(@almanac[@seasons_played])
  @deeds = @deeds.settled(aftermath.shifts)
  @terrain = aftermath.terrain
  @seasons_played += 1
  aftermath.shifts
}

// The prices that the help gives. Keep them apart from timber_from, or one slip would change both.
spec fn price_of(order: Order?) -> Int {
  given = order else return 0
  match given.work {
    :reinforce => 2
    :clear => -3
    :dig => 1
  }
}

// The game that a season leaves, for claims, which can't call play_season.
pub fn Game.after(self, orders: Orders) -> Game {
  require not @is_over() and @allows(:north, orders.north) and @allows(:south, orders.south)

  var game = self
  _ = game.play_season(orders)
  game
}

// Whether the games are the same, but for floods that aren't among the next `count`.
pub spec fn Game.is_alike_for(self, other: Game, count: Int) -> Bool {
  self == Game { ..other, almanac: @almanac }
    and every season in @seasons_played..min(@seasons_played + count, season_count) {
      @almanac[season] == other.almanac[season]
    }
}
