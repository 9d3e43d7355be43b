// The proofs that `undo` and a saved game both lead back to a game that the player had.
part of session

// The game never calls this. Taking a season back leaves nothing of it, apart from the count.
pub fn undo_restores(before: Session, order: Order?) -> Bool {
  proved require not before.game.is_over() and before.game.allows(before.player, order)
  claim result

  var session = copy before
  _ = session.play_season(order)
  session.take_back()
  session == Session { ..before, undone: before.undone + 1 }
}

// A file has all that it needs: sessions with the same seed and orders have had the same games.
pub proof fn the_seed_and_orders_decide_the_game(a: Session, b: Session) {
  require a.is_recorded_like(b)
  claim a.game == b.game
  claim every at in 0..a.past.size { a.past[at].start == b.past[at].start } by {
    // Each season began alike because the one before it did.
    seasons_agree(a, b, at)
  }

  if a.past.size > 0 { seasons_agree(a, b, a.past.size - 1) }
}

spec fn Session.is_recorded_like(self, other: Session) -> Bool {
  @seed == other.seed
    and @past.size == other.past.size
    and every at in 0..@past.size { @past[at].orders == other.past[at].orders }
}

proof fn seasons_agree(a: Session, b: Session, at: Int) {
  require a.is_recorded_like(b) and 0 <= at < a.past.size
  claim a.past[at].start == b.past[at].start

  if at > 0 { seasons_agree(a, b, at - 1) }
}
