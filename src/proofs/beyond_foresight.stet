// The proof that the computer's order doesn't depend on any flood beyond its foresight. Two games
// that differ only in such floods have the same projections, and so the same scores and choice.
part of computer

// The game never calls this. It's code because the proof needs to know that both choices were made.
pub fn chooses_alike(a: Game, b: Game, estate: Estate, foresight: Foresight) -> Bool {
  proved require not a.is_over() and a.is_alike_for(b, foresight)
  claim result

  for_a = choose(a, estate, foresight)
  for_b = choose(b, estate, foresight)

  // Waiting scores the same in both games, and so does every order.
  proof outlooks_agree(a, b, estate, none, foresight)
  prove every order in a.allowed_orders(estate) {
    outlook(a, estate, order, foresight) == outlook(b, estate, order, foresight)
  } by {
    outlooks_agree(a, b, estate, order, foresight)
  }

  for_a == for_b
}

proof fn outlooks_agree(a: Game, b: Game, estate: Estate, order: Order?, foresight: Foresight) {
  require a.is_alike_for(b, foresight) and a.allows(estate, order)
  claim if outlook(a, estate, order, foresight) returns in_a
      and outlook(b, estate, order, foresight) returns in_b {
    in_a == in_b
  }

  if project(a, estate, order, foresight) returns from_a
      and project(b, estate, order, foresight) returns from_b {
    prove every ahead in 0..from_a.size {
      from_a[ahead].game.is_alike_for(from_b[ahead].game, 0)
    } by {
      projections_stay_alike(a, b, estate, order, foresight, ahead)
    }

    prove from_a.map(outcome => outcome.game.lead(estate))
      == from_b.map(outcome => outcome.game.lead(estate))
  }
}

proof fn projections_stay_alike(
  a: Game,
  b: Game,
  estate: Estate,
  order: Order?,
  foresight: Foresight,
  ahead: Int,
) {
  require a.is_alike_for(b, foresight) and a.allows(estate, order)
  require 0 <= ahead < min(foresight, a.seasons_left())
  require project(a, estate, order, foresight) returns _
  require project(b, estate, order, foresight) returns _

  spec from_a = project(a, estate, order, foresight)
  spec from_b = project(b, estate, order, foresight)
  claim from_a[ahead].game.is_alike_for(from_b[ahead].game, foresight - ahead - 1)

  // Each season uses up one of the floods that the games share.
  if ahead > 0 {
    projections_stay_alike(a, b, estate, order, foresight, ahead - 1)
  }
}
