// Whole games in which both estates give random orders, for the other tests. A seed repeats its
// game.
import random { Rng }
import ./game { Game, Orders }
import ./survey
import ./terrain { Order, Shift }
import ./treaty { Estate }

pub data PlayedSeason { before: Game, orders: Orders, shifts: List<Shift>, after: Game }

pub fn random_seasons(seed: Int) -> List<PlayedSeason> {
  var game = survey.new_game(seed), rng = random.new(seed), seasons = List<PlayedSeason>()
  while not game.is_over() {
    before = game
    north = random_order(game, :north, edit rng)
    orders = Orders { north, south: random_order(game, :south, edit rng) }
    shifts = game.play_season(orders)
    seasons.push(PlayedSeason { before, orders, shifts, after: game })
  }

  seasons
}

pub fn finished_random_game(seed: Int) -> Game {
  seasons = random_seasons(seed)
  seasons[seasons.size - 1].after
}

// Works on the banks have the most effect, so this prefers them.
fn random_order(game: Game, estate: Estate, edit rng: Rng) -> Order? {
  choices = rng.sample(game.allowed_orders(estate), 4)
  choices.first_where(order => game.terrain.river.runs_beside(order.field)) else choices.first()
}
