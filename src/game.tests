import ./samples { bare_terrain, bend, field_named, game_on, ground_at, order_to, oxbow, straight }

fn wooded_at(name: Str) -> Game {
  var terrain = bare_terrain(straight)
  ground_at(edit terrain, name).is_wooded = true
  game_on(terrain)
}

test "an estate may work its own land" {
  order = each(order_to(:reinforce, "C6"), order_to(:clear, "D8"), order_to(:dig, "E9"))
  expect wooded_at("D8").refusal(:south, order) is none
  expect wooded_at("D8").refusal(:north, order) == :not_owned
}

test "a work needs suitable ground" {
  var game = wooded_at("D8")
  expect game.refusal(:south, order_to(each(Work.all), "A6")) == :rim
  expect game.refusal(:south, order_to(:clear, "C6")) == :no_trees
  expect game.refusal(:south, order_to(:reinforce, "C7")) == :inland
  _ = game.play_season(Orders { south: order_to(:reinforce, "C6") })
  expect game.refusal(:south, order_to(:reinforce, "C6")) == :already_built
  expect game.refusal(:south, order_to(:dig, "C6")) == :already_built
}

test "walls and ditches use timber, and clearing brings it in" {
  var game = wooded_at("D8")
  _ = game.play_season(Orders { south: order_to(:reinforce, "C6") })
  _ = game.play_season(Orders { south: order_to(:dig, "C9") })
  expect (game.timber(:north), game.timber(:south)) == (4, 1)
  expect game.refusal(:south, order_to(:reinforce, "D6")) == :no_timber
  _ = game.play_season(Orders { south: order_to(:clear, "D8") })
  expect game.timber(:south) == 4
}

test "a breached neck keeps its loop, which can no longer be worked" {
  var game = game_on(bare_terrain(oxbow))
  before = game.deeds
  shifts = game.play_season(Orders { south: order_to(:dig, "G5") })
  expect shifts.map(shift => shift.movement) == [:cutoff]
  expect game.deeds == before
  expect game.refusal(:south, order_to(:dig, "G4")) == :stranded
  expect game.refusal(:north, order_to(:dig, "G4")) == :not_owned
}

test "a field that faces both estates goes to the one that's further upstream" {
  (name, gainer) = each(("F6", Estate.north), ("H6", Estate.south))
  var game = game_on(bare_terrain(oxbow, :clay))
  _ = game.play_season(Orders { south: order_to(:dig, "G5") })
  _ = game.play_season(Orders { south: order_to(:dig, "G6") })

  // The field now has North's land across the water to its north, and South's G6 to one side.
  order = order_to(:dig, name)
  strikes = game.terrain.worked(order).strikes(:low).filter(strike => strike.field == order.field)
  expect strikes.map(strike => game.deeds.owner(strike.facing)) == [gainer, gainer.rival()]
  _ = game.play_season(Orders { south: order })
  expect game.deeds.owner(order.field) == gainer
}

test "both estates' orders are carried out in one season" {
  var game = game_on(bare_terrain(straight))
  _ = game.play_season(Orders { north: order_to(:dig, "D5"), south: order_to(:dig, "M6") })
  expect game.deeds.owner(field_named("D5")) == :south
  expect game.deeds.owner(field_named("M6")) == :north
  expect game.lead(:north) == 0
}

test "the game ends after the almanac's last flood" {
  var game = game_on(bare_terrain(bend), :high)
  for _ in 0..16 {
    expect not game.is_over()
    _ = game.play_season(Orders {})
  }

  expect game.is_over()
}

test "the list of allowed orders leaves none out" {
  var terrain = bare_terrain(each(straight, oxbow))
  for field in all_fields { terrain.grounds[field.index()].is_wooded = field.column != 3 }
  game = game_on(terrain)
  estate = each(Estate.all)
  listed = game.allowed_orders(estate)
  for field in all_fields {
    for work in Work.all {
      order = Order { work, field }
      expect listed.has(order) == game.allows(estate, order)
    }
  }
}
