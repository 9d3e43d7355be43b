import ./treaty { Estate }

test "each estate starts with half of the valley" (seed: u32) {
  var rng = random.new(seed)
  expect draw_game(edit rng).deeds.held_by(:north) == field_count / 2
}

test "a seed repeats its valley, and another seed gives another" {
  expect new_game(1) == new_game(1)
  expect new_game(1) != new_game(2)
}

test "left alone, the border moves but neither estate gets far ahead" {
  start = new_game(each(0..20))
  expect untended_lead(start).abs() <= 2

  var game = copy start
  while not game.is_over() { _ = game.play_season(Orders {}) }
  expect all_fields.count(field => game.deeds.owner(field) != start.deeds.owner(field)) >= 10
}

test "a new valley is the most even of the 20 that its seed draws" {
  seed = each(0..20)
  var rng = random.new(seed), drawn = List<Game>()
  for _ in 0..20 { drawn.push(draw_game(edit rng)) }
  chosen = new_game(seed)
  expect drawn.has(chosen)
  expect drawn.all(game => untended_lead(game).abs() >= untended_lead(chosen).abs())
}

test "valleys have every size of flood, and each estate has woods to clear" {
  games = List.filled_by(20, seed => new_game(seed))
  for flood in Flood.all { expect games.any(game => game.almanac.has(flood)) }
  for game in games {
    for estate in Estate.all {
      expect game.allowed_orders(estate).count(order => order.work == :clear) >= 5
    }
  }
}
