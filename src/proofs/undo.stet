// The proof that `undo` leads back to the game that the player had. The game never calls this.
part of session

// Taking a season back leaves nothing of it, apart from the count.
pub fn undo_restores(before: Session, order: Order?) -> Bool {
  proved require not before.game().is_over() and before.game().allows(before.player, order)
  claim result

  var session = copy before
  _ = session.play_season(order)
  session.take_back()
  session == Session { ..before, undone: before.undone + 1 }
}
