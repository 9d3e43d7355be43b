// The proof that the computer knows of no flood that the player hasn't been shown. It rests on
// beyond_foresight.stet, and on the prompt's list being at least as long as the foresight.
part of session

// The computer would give the same order in any game with the floods that the prompt shows.
pub proof fn the_computer_knows_only_what_is_shown(session: Session, other: Game) {
  require not session.game().is_over()
    and session.game().is_alike_for(other, session.floods_shown())

  spec rival = session.player.rival()
  claim if computer.chooses_alike(session.game(), other, rival, session.foresight) returns is_same {
    is_same
  }
}
