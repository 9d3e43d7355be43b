// The rules in NOTES.md, tried on whole games, mostly ones in which both estates give random
// orders.
import ./computer
import ./game { Game, Orders }
import ./grid { Field, all_fields, height }
import ./random_games { PlayedSeason, random_seasons }
import ./river { Heading, River }
import ./survey
import ./terrain { Ground, Order, Terrain }
import ./treaty { Estate }

fn mirrored_field(field: Field) -> Field { Field { ..field, row: height - 1 - field.row } }

fn mirrored_order(order: Order?) -> Order? {
  order.map(given => Order { ..given, field: mirrored_field(given.field) })
}

fn mirrored_terrain(terrain: Terrain) -> Terrain {
  headings = terrain.river.stretches().map(stretch => {
    step = (stretch.to.x - stretch.from.x, stretch.from.y - stretch.to.y)
    Heading.all.first_where(heading => (heading.dx, heading.dy) == step) else panic("it's one step")
  })

  var grounds = terrain.grounds
  for field in all_fields {
    grounds[field.index()] = terrain.ground(mirrored_field(field))
  }

  Terrain { river: River.follow(headings) else panic("it's a whole river"), grounds }
}

fn mirrored_orders(orders: Orders) -> Orders {
  Orders { north: mirrored_order(orders.south), south: mirrored_order(orders.north) }
}

test "with north and south swapped, the same game has the opposite result" {
  seasons = random_seasons(each(0..40))
  start = seasons[0].before
  var mirror = Game.new(mirrored_terrain(start.terrain), start.almanac)
  for played in seasons {
    PlayedSeason { before, orders, after, .. } = played
    expect mirror.allowed_orders(:north)
      == before.allowed_orders(:south).filter_map(order => mirrored_order(order))

    _ = mirror.play_season(mirrored_orders(orders))
    expect mirror.terrain == mirrored_terrain(after.terrain)
    for estate in Estate.all { expect mirror.timber(estate) == after.timber(estate.rival()) }
    for field in all_fields {
      expect mirror.deeds.owner(mirrored_field(field)) == after.deeds.owner(field).rival()
    }
  }
}

test "with north and south swapped, the computer gives the same orders" {
  foresight = each(1, 2, 4)
  var game = survey.new_game(each(0..4))
  var mirror = Game.new(mirrored_terrain(game.terrain), game.almanac)
  while not game.is_over() {
    orders = Orders {
      north: computer.choose(game, :north, foresight),
      south: computer.choose(game, :south, foresight),
    }

    mirrored = mirrored_orders(orders)
    for estate in Estate.all {
      expect computer.choose(mirror, estate, foresight) == mirrored.of(estate)
    }

    _ = game.play_season(orders)
    _ = mirror.play_season(mirrored)
  }
}

test "the river is the border until the first cutoff, and only creep moves the border" {
  var cutoff_count = 0
  for seed in 0..40 {
    var has_cutoff = false
    for played in random_seasons(seed) {
      PlayedSeason { before, shifts, after, .. } = played
      cutoffs = shifts.count(shift => shift.movement == :cutoff)
      has_cutoff = has_cutoff or cutoffs > 0
      cutoff_count += cutoffs
      for field in all_fields {
        creep = shifts.first_where(shift => shift.movement == :creep and shift.field == field)
        expect after.deeds.owner(field) == before.deeds.owner(creep?.facing else field)
        expect has_cutoff or not after.is_stranded(field)
      }
    }
  }

  expect cutoff_count >= 20
}

// This doesn't rely on what the code calls a creep or a cutoff.
test "land is lost only where the current wore it away" {
  for played in random_seasons(each(0..40)) {
    PlayedSeason { before, after, .. } = played
    for field in all_fields {
      if after.deeds.owner(field) == before.deeds.owner(field) { continue }
      expect before.terrain.river.runs_beside(field)
      expect after.terrain.ground(field) == Ground.new(:silt)
    }
  }
}
