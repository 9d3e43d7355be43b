test "each estate starts with half of the valley" (seed: u32) {
  var rng = random.new(seed)
  expect draw_game(edit rng).deeds.held_by(:north) == field_count / 2
}

test "a seed repeats its valley, and another seed gives another" {
  expect new_game(1) == new_game(1)
  expect new_game(1) != new_game(2)
}

test "left alone, the border moves but neither estate gets far ahead" {
  start = new_game(each(0..20))
  expect untended_lead(start).abs() <= 2

  var game = copy start
  while not game.is_over() { _ = game.play_season(Orders {}) }
  expect all_fields.count(field => game.deeds.owner(field) != start.deeds.owner(field)) >= 10
}
