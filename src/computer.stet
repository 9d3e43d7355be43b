// The computer's choice of works. It's given only the game as the season began, so it can't know
// its rival's order. It reads the almanac as far as its foresight, and no further.
part proofs/beyond_foresight

import ./game { Game, Orders, season_count }
import ./terrain { Order, Shift }
import ./treaty { Estate }

// How many floods to look ahead.
pub type Foresight = Int where 1 <= it <= season_count

// A season's shifts, and the game that they leave.
pub data Outcome { game: Game, shifts: List<Shift> }

// What a lead of one field is worth after each flood, and on top of that after the last one in
// view.
const passing_lead_points = 2
const lasting_lead_points = 4

// Timber is only worth having until there's enough for the next few works.
const timber_points = 2
const enough_timber = 4

// Plays out the next floods, supposing that this is the only order that anyone gives.
pub fn project(game: Game, estate: Estate, order: Order?, foresight: Foresight) -> List<Outcome> {
  proved require game.allows(estate, order)
  claim result.size == min(foresight, game.seasons_left())

  // The projection is the real game, with this order in its first season and none after that.
  spec opening = if estate == :north { Orders { north: order } } else { Orders { south: order } }
  claim if result.first() is some(first) {
    game.after(opening) returns _ and first.game == game.after(opening)
  }

  claim every ahead in 1..result.size {
    result[ahead - 1].game.after(Orders {}) returns _
      and result[ahead].game == result[ahead - 1].game.after(Orders {})
  }

  var future = copy game, outcomes = List<Outcome>()
  for ahead in 0..min(foresight, game.seasons_left()) {
    // The future so far is the last outcome's game.
    invariant outcomes.size == ahead
    invariant future == if ahead == 0 { game } else { outcomes[ahead - 1].game }
    invariant every done in 1..ahead {
      outcomes[done - 1].game.after(Orders {}) returns _
        and outcomes[done].game == outcomes[done - 1].game.after(Orders {})
    }

    shifts = future.play_season(if ahead == 0 { Orders.only(estate, order) } else { Orders {} })
    outcomes.push(Outcome { game: future, shifts })
  }

  outcomes
}

// Scores an order for the estate. Once the end of the game is in view, passing leads don't count.
fn outlook(game: Game, estate: Estate, order: Order?, foresight: Foresight) -> Int {
  proved require game.allows(estate, order)

  outcomes = project(game, estate, order, foresight)
  last = outcomes.last() else panic("there's a season left to play")
  lasting = lasting_lead_points * last.game.lead(estate)
  can_spend_later = game.seasons_left() > 1
  reserve = if can_spend_later { min(last.game.timber(estate), enough_timber) } else { 0 }
  if last.game.is_over() { return lasting + timber_points * reserve }

  passing = passing_lead_points * outcomes.sum(outcome => outcome.game.lead(estate))
  lasting + passing + timber_points * reserve
}

// Tries every allowed order, and returns the one with the best outlook, or none to wait.
pub fn choose(game: Game, estate: Estate, foresight: Foresight) -> Order? {
  require not game.is_over()

  // The computer is bound by the same rules as a player.
  claim game.allows(estate, result)

  // It works out a score for waiting, and for every order on its list.
  spec listed = game.allowed_orders(estate)
  claim outlook(game, estate, none, foresight) returns _
  claim every order in listed { outlook(game, estate, order, foresight) returns _ }

  // No order that it could give looks better, at this foresight, and it acts only to beat waiting.
  spec chosen = outlook(game, estate, result, foresight)
  claim every order in listed { outlook(game, estate, order, foresight) <= chosen }
  claim result is none or chosen > outlook(game, estate, none, foresight)

  // Of equals, it takes the first.
  claim if result is some(order) {
    any at in 0..listed.size {
      listed[at] == order
        and every earlier in 0..at { outlook(game, estate, listed[earlier], foresight) < chosen }
    }
  }

  var best: Order? = none, best_outlook = outlook(game, estate, none, foresight)
  orders = game.allowed_orders(estate)
  for at, order in orders {
    invariant best_outlook == outlook(game, estate, best, foresight)

    // No order that has been tried beats the best.
    invariant every tried in orders[..at] {
      outlook(game, estate, tried, foresight) returns _
        and outlook(game, estate, tried, foresight) <= best_outlook
    }

    // Every order before the best is worse.
    invariant if best is some(given) {
      any place in 0..at {
        orders[place] == given and every earlier in 0..place {
          outlook(game, estate, orders[earlier], foresight) < best_outlook
        }
      }
    }

    points = outlook(game, estate, order, foresight)
    if points > best_outlook {
      best = order
      best_outlook = points
    }
  }

  best
}
