// The proof that a saved game leads back to the game that the player had.
part of chronicle

// A file has all that it needs: chronicles with the same seed and orders have the same games.
pub proof fn the_seed_and_orders_decide_the_game(a: Chronicle, b: Chronicle) {
  require a.is_recorded_like(b)
  claim a.game == b.game
  claim every at in 0..a.past.size { a.past[at].start == b.past[at].start } by {
    // Each season began alike because the one before it did.
    seasons_agree(a, b, at)
  }

  if a.past.size > 0 { seasons_agree(a, b, a.past.size - 1) }
}

spec fn Chronicle.is_recorded_like(self, other: Chronicle) -> Bool {
  @seed == other.seed
    and @past.size == other.past.size
    and every at in 0..@past.size { @past[at].orders == other.past[at].orders }
}

proof fn seasons_agree(a: Chronicle, b: Chronicle, at: Int) {
  require a.is_recorded_like(b) and 0 <= at < a.past.size
  claim a.past[at].start == b.past[at].start

  if at > 0 { seasons_agree(a, b, at - 1) }
}
