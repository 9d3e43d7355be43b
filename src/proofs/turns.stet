// The proof that a flood takes its turns in the order that its claims name.
part of terrain

// A field is worn through just when it has 0 left, and a strike is among those on necks just when
// its field is one. So the code's tests pick the same strikes as the claims' do.
proof fn the_turns_are_those_due(before: Terrain, worn: Terrain, strikes: [Strike]) {
  require worn.is_worn_by(strikes, before)
  claim if worn.order_turns(strikes) returns turns {
    turns.on_necks + turns.others == before.turns_due(strikes)
  }

  spec breaches = strikes.filter(strike => worn.ground(strike.field).strength == 0)
  spec on_necks = breaches.filter(strike => before.river.has_neck_at(strike.field))
  filter_same(
    strikes,
    strike => worn.ground(strike.field).strength == 0,
    strike => before.is_worn_through(strike.field, strikes),
  )
  prove every strike in breaches {
    on_necks.has(strike) == before.river.has_neck_at(strike.field)
  }

  filter_same(
    breaches,
    strike => not on_necks.has(strike),
    strike => not before.river.has_neck_at(strike.field),
  )
  if worn.order_turns(strikes) returns turns {
    prove turns.on_necks == on_necks
    prove turns.others == breaches.filter(strike => not on_necks.has(strike))
  }
}
