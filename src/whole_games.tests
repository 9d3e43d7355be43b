// The rules in NOTES.md, tried on whole games, mostly ones in which both estates give random
// orders.
import ./computer
import ./game { Game, Orders }
import ./grid { Field, all_fields, height }
import ./plain_flood { is_visited_twice }
import ./random_games { PlayedSeason, random_seasons }
import ./river { Heading, River }
import ./survey
import ./terrain { Ground, Order, Terrain }
import ./treaty { Estate }

fn mirrored_field(field: Field) -> Field { Field { ..field, row: height - 1 - field.row } }

fn mirrored_order(order: Order?) -> Order? {
  order.map(given => Order { ..given, field: mirrored_field(given.field) })
}

fn mirrored_terrain(terrain: Terrain) -> Terrain {
  headings = terrain.river.stretches().map(stretch => {
    step = (stretch.to.x - stretch.from.x, stretch.from.y - stretch.to.y)
    Heading.all.first_where(heading => (heading.dx, heading.dy) == step) else panic("it's one step")
  })

  var grounds = terrain.grounds
  for field in all_fields {
    grounds[field.index()] = terrain.ground(mirrored_field(field))
  }

  Terrain { river: River.follow(headings) else panic("it's a whole river"), grounds }
}

fn mirrored_orders(orders: Orders) -> Orders {
  Orders { north: mirrored_order(orders.south), south: mirrored_order(orders.north) }
}

test "with north and south swapped, the same game has the opposite result" {
  seasons = random_seasons(each(0..40))
  start = seasons[0].before
  var mirror = Game.new(mirrored_terrain(start.terrain), start.almanac)
  for played in seasons {
    PlayedSeason { before, orders, after, .. } = played
    expect mirror.allowed_orders(:north)
      == before.allowed_orders(:south).filter_map(order => mirrored_order(order))

    _ = mirror.play_season(mirrored_orders(orders))
    expect mirror.terrain == mirrored_terrain(after.terrain)
    for estate in Estate.all { expect mirror.timber(estate) == after.timber(estate.rival()) }
    for field in all_fields {
      expect mirror.deeds.owner(mirrored_field(field)) == after.deeds.owner(field).rival()
    }
  }
}

test "with north and south swapped, the computer gives the same orders" {
  foresight = each(1, 2, 4)
  var game = survey.new_game(each(0..4))
  var mirror = Game.new(mirrored_terrain(game.terrain), game.almanac)
  while not game.is_over() {
    orders = Orders {
      north: computer.choose(game, :north, foresight),
      south: computer.choose(game, :south, foresight),
    }

    mirrored = mirrored_orders(orders)
    for estate in Estate.all {
      expect computer.choose(mirror, estate, foresight) == mirrored.of(estate)
    }

    _ = game.play_season(orders)
    _ = mirror.play_season(mirrored)
  }
}

test "the river is the border until the first cutoff, and only creep moves the border" {
  var cutoff_count = 0
  for seed in 0..40 {
    var has_cutoff = false
    for played in random_seasons(seed) {
      PlayedSeason { before, shifts, after, .. } = played
      cutoffs = shifts.count(shift => shift.movement == :cutoff)
      has_cutoff = has_cutoff or cutoffs > 0
      cutoff_count += cutoffs
      for field in all_fields {
        creep = shifts.first_where(shift => shift.movement == :creep and shift.field == field)
        expect after.deeds.owner(field) == before.deeds.owner(creep?.facing else field)
        expect has_cutoff or not after.is_stranded(field)
      }
    }
  }

  expect cutoff_count >= 20
}

test "a neck on the map never changes hands in the coming flood" {
  var breached_count = 0
  for seed in 0..40 {
    for played in random_seasons(seed) {
      PlayedSeason { before, shifts, after, .. } = played
      for field in all_fields {
        if not is_visited_twice(before.terrain.river, field) { continue }
        expect after.deeds.owner(field) == before.deeds.owner(field)
        if shifts.any(shift => shift.field == field) { breached_count += 1 }
      }
    }
  }

  expect breached_count >= 20
}

// The advice in rules.txt, on every neck that either estate could dig.
test "a dug neck gives way only if it's struck, which one that's touched only at corners never is" {
  var corners_only_count = 0, broken_count = 0
  for seed in 0..20 {
    for played in random_seasons(seed) {
      game = played.before
      (river, flood) = (game.terrain.river, game.almanac[game.seasons_played])
      for order in Estate.all.flat_map(estate => game.allowed_orders(estate)) {
        if order.work != :dig or not is_visited_twice(river, order.field) { continue }
        dug = game.terrain.worked(order)
        is_struck = dug.strikes(flood).any(strike => strike.field == order.field)
        if not river.runs_beside(order.field) {
          expect not is_struck
          corners_only_count += 1
        }

        if dug.flooded(flood).shifts.any(shift => shift.field == order.field) {
          expect is_struck
          broken_count += 1
        }
      }
    }
  }

  expect corners_only_count >= 20 and broken_count >= 20
}

// This doesn't rely on what the code calls a creep or a cutoff.
test "land is lost only where the current wore it away" {
  for played in random_seasons(each(0..40)) {
    PlayedSeason { before, after, .. } = played
    for field in all_fields {
      if after.deeds.owner(field) == before.deeds.owner(field) { continue }
      expect before.terrain.river.runs_beside(field)
      expect after.terrain.ground(field) == Ground.new(:silt)
    }
  }
}
