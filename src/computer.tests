import ./samples {
  bare_terrain, bend, game_on, game_with_h3_lost_in, ground_at, order_to, straight,
}
import ./survey

// An estate with no foresight always waits.
fn final_north_lead(seed: Int, north: Foresight?, south: Foresight?) -> Int {
  var game = survey.new_game(seed)
  while not game.is_over() {
    _ = game.play_season(Orders {
      north: if north is some(foresight) { choose(game, :north, foresight) } else { none },
      south: if south is some(foresight) { choose(game, :south, foresight) } else { none },
    })
  }

  game.lead(:north)
}

test "a projection is what happens if nobody gives another order" {
  var game = survey.new_game(3)
  order = game.allowed_orders(:south)[0]
  outcomes = project(game, :south, order, 4)
  expect outcomes.size == 4
  for ahead, outcome in outcomes {
    expect game.play_season(Orders { south: if ahead == 0 { order } else { none } })
      == outcome.shifts
    expect game == outcome.game
  }
}

test "a projection stops at the end of the game" {
  var game = game_on(bare_terrain(straight))
  for _ in 0..14 { _ = game.play_season(Orders {}) }
  expect project(game, :north, none, 4).size == 2
}

test "it waits when no work would help" {
  expect choose(game_on(bare_terrain(straight)), each(Estate.all), 4) is none
}

test "it saves a field from a flood that's three seasons off, if it looks that far" {
  var terrain = bare_terrain(bend, :clay)
  ground_at(edit terrain, "H3").strength = 9
  game = game_on(terrain)
  expect choose(game, :north, 2) is none
  expect choose(game, :north, 3) == order_to(:reinforce, "H3")
}

test "it sees a loss that's just within its foresight, and none beyond" {
  foresight = each(1..=16)
  expect choose(game_with_h3_lost_in(foresight), :north, foresight) is not none
  expect choose(game_with_h3_lost_in(foresight + 1), :north, foresight) is none
}

test "it would rather gain a field sooner, until the end of the game is in view" {
  (sooner, later) = (game_with_h3_lost_in(14), game_with_h3_lost_in(15))
  expect outlook(sooner, :south, none, 15) > outlook(later, :south, none, 15)
  expect outlook(sooner, :south, none, 16) == outlook(later, :south, none, 16)
}

test "of equally good orders, it takes the one nearest its own rim, and then furthest west" {
  var terrain = bare_terrain(straight)
  for name in ["B3", "F2", "H2", "B8", "F9", "H9"] {
    ground_at(edit terrain, name).is_wooded = true
  }

  var game = game_on(terrain)
  _ = game.play_season(Orders {
    north: order_to(:reinforce, "C5"),
    south: order_to(:reinforce, "C6"),
  })

  expect choose(game, :north, 4) == order_to(:clear, "F2")
  expect choose(game, :south, 4) == order_to(:clear, "F9")
}

test "it gathers timber until the last season, when it's too late to use any" {
  var terrain = bare_terrain(straight)
  ground_at(edit terrain, "D8").is_wooded = true
  var game = game_on(terrain)
  _ = game.play_season(Orders { south: order_to(:reinforce, "C6") })
  while game.seasons_left() > 1 {
    expect choose(game, :south, 4) == order_to(:clear, "D8")
    _ = game.play_season(Orders {})
  }

  expect choose(game, :south, 4) is none
}

test "it beats an idle rival from either bank" {
  seed = each(0..4)
  expect final_north_lead(seed, north: 4, south: none) > 0
  expect final_north_lead(seed, north: none, south: 4) < 0
}

test "looking further ahead wins more land" {
  set_time_limit(120s)
  var total = 0
  for seed in 0..6 {
    total += final_north_lead(seed, north: 4, south: 1) - final_north_lead(seed, north: 1, south: 4)
  }

  expect total > 0
}
