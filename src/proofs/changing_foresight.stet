// The proofs that the foresight is a setting, and no part of a season. The game never calls these.
part of session

// A computer that's given a foresight plays the next season like one that had it already, in the
// same position, whatever led either of them there.
pub fn a_new_foresight_plays_like_an_old_one(
  take changed: Session,
  take steady: Session,
  order: Order?,
) -> Bool {
  proved require changed.game() == steady.game() and changed.player == steady.player
  proved require not steady.game().is_over() and steady.game().allows(steady.player, order)
  claim result

  _ = changed.set_foresight(steady.foresight)
  _ = changed.play_season(order)
  _ = steady.play_season(order)
  changed.game() == steady.game()
    and changed.foresight == steady.foresight
    and changed.chronicle.past.last()?.orders == steady.chronicle.past.last()?.orders
}

// Taking a season back doesn't take back a foresight that was set since.
pub fn undo_keeps_the_foresight(before: Session, order: Order?, foresight: Foresight) -> Bool {
  proved require not before.game().is_over() and before.game().allows(before.player, order)
  claim result

  var session = copy before
  _ = session.play_season(order)
  _ = session.set_foresight(foresight)
  session.take_back()
  session == Session { ..before, foresight, undone: before.undone + 1, file: session.file }
    and session.file.name == before.file.name
}
