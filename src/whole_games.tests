// The rules in NOTES.md, tried on whole games, mostly ones in which both estates give random
// orders.
import random { Rng }
import ./computer
import ./game { Game, Orders }
import ./grid { Field, all_fields, height }
import ./plain_flood { is_visited_twice }
import ./river { Heading, River }
import ./survey
import ./terrain { Ground, Order, Terrain }
import ./treaty { Estate }

// Works on the banks have the most effect, so this prefers them.
fn random_order(game: Game, estate: Estate, edit rng: Rng) -> Order? {
  choices = rng.sample(game.allowed_orders(estate), 4)
  choices.first_where(order => game.terrain.river.runs_beside(order.field)) else choices.first()
}

pub fn random_orders(game: Game, edit rng: Rng) -> Orders {
  north = random_order(game, :north, edit rng)
  Orders { north, south: random_order(game, :south, edit rng) }
}

fn mirrored_field(field: Field) -> Field { Field { ..field, row: height - 1 - field.row } }

fn mirrored_order(order: Order?) -> Order? {
  order.map(given => Order { ..given, field: mirrored_field(given.field) })
}

fn mirrored_terrain(terrain: Terrain) -> Terrain {
  headings = terrain.river.stretches().map(stretch => {
    step = (stretch.to.x - stretch.from.x, stretch.from.y - stretch.to.y)
    Heading.all.first_where(heading => (heading.dx, heading.dy) == step) else panic("it's one step")
  })

  var grounds = terrain.grounds
  for field in all_fields {
    grounds[field.index()] = terrain.ground(mirrored_field(field))
  }

  Terrain { river: River.follow(headings) else panic("it's a whole river"), grounds }
}

fn mirrored_orders(orders: Orders) -> Orders {
  Orders { north: mirrored_order(orders.south), south: mirrored_order(orders.north) }
}

test "with north and south swapped, the same game has the opposite result" {
  seed = each(0..40)
  var game = survey.new_game(seed), rng = random.new(seed)
  var mirror = Game.new(mirrored_terrain(game.terrain), game.almanac)
  while not game.is_over() {
    expect mirror.allowed_orders(:north)
      == game.allowed_orders(:south).filter_map(order => mirrored_order(order))

    orders = random_orders(game, edit rng)
    _ = game.play_season(orders)
    _ = mirror.play_season(mirrored_orders(orders))

    expect mirror.terrain == mirrored_terrain(game.terrain)
    for estate in Estate.all { expect mirror.timber(estate) == game.timber(estate.rival()) }
    for field in all_fields {
      expect mirror.deeds.owner(mirrored_field(field)) == game.deeds.owner(field).rival()
    }
  }
}

test "with north and south swapped, the computer gives the same orders" {
  foresight = each(1, 2, 4)
  var game = survey.new_game(each(0..4))
  var mirror = Game.new(mirrored_terrain(game.terrain), game.almanac)
  while not game.is_over() {
    orders = Orders {
      north: computer.choose(game, :north, foresight),
      south: computer.choose(game, :south, foresight),
    }

    mirrored = mirrored_orders(orders)
    for estate in Estate.all {
      expect computer.choose(mirror, estate, foresight) == mirrored.of(estate)
    }

    _ = game.play_season(orders)
    _ = mirror.play_season(mirrored)
  }
}

test "the river is the border until the first cutoff, and only creep moves the border" {
  var cutoff_count = 0
  for seed in 0..40 {
    var game = survey.new_game(seed), rng = random.new(seed), has_cutoff = false
    while not game.is_over() {
      before = game.deeds
      shifts = game.play_season(random_orders(game, edit rng))
      cutoffs = shifts.count(shift => shift.movement == :cutoff)
      has_cutoff = has_cutoff or cutoffs > 0
      cutoff_count += cutoffs
      for field in all_fields {
        creep = shifts.first_where(shift => shift.movement == :creep and shift.field == field)
        expect game.deeds.owner(field) == before.owner(creep?.facing else field)
        expect has_cutoff or not game.is_stranded(field)
      }
    }
  }

  expect cutoff_count >= 20
}

test "a neck on the map never changes hands in the coming flood" {
  var breached_count = 0
  for seed in 0..40 {
    var game = survey.new_game(seed), rng = random.new(seed)
    while not game.is_over() {
      before = game
      shifts = game.play_season(random_orders(game, edit rng))
      for field in all_fields {
        if not is_visited_twice(before.terrain.river, field) { continue }
        expect game.deeds.owner(field) == before.deeds.owner(field)
        if shifts.any(shift => shift.field == field) { breached_count += 1 }
      }
    }
  }

  expect breached_count >= 20
}

// The advice in rules.txt, on every neck that either estate could dig.
test "a dug neck gives way only if it's struck, which one that's touched only at corners never is" {
  var corners_only_count = 0, broken_count = 0
  for seed in 0..20 {
    var game = survey.new_game(seed), rng = random.new(seed)
    while not game.is_over() {
      (river, flood) = (game.terrain.river, game.almanac[game.seasons_played])
      for order in Estate.all.flat_map(estate => game.allowed_orders(estate)) {
        if order.work != :dig or not is_visited_twice(river, order.field) { continue }
        dug = game.terrain.worked(order)
        is_struck = dug.strikes(flood).any(strike => strike.field == order.field)
        if not river.runs_beside(order.field) {
          expect not is_struck
          corners_only_count += 1
        }

        if dug.flooded(flood).shifts.any(shift => shift.field == order.field) {
          expect is_struck
          broken_count += 1
        }
      }

      _ = game.play_season(random_orders(game, edit rng))
    }
  }

  expect corners_only_count >= 20 and broken_count >= 20
}

// This doesn't rely on what the code calls a creep or a cutoff.
test "land is lost only where the current wore it away" {
  seed = each(0..40)
  var game = survey.new_game(seed), rng = random.new(seed)
  while not game.is_over() {
    before = game
    _ = game.play_season(random_orders(game, edit rng))
    for field in all_fields {
      if game.deeds.owner(field) == before.deeds.owner(field) { continue }
      expect before.terrain.river.runs_beside(field)
      expect game.terrain.ground(field) == Ground.new(:silt)
    }
  }
}
