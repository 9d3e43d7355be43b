// A chronicle in any valley, even one that no seed gives. Its seed is wrong, so don't save it.
pub fn chronicle_of(take game: Game) -> Chronicle { Chronicle { seed: 0, game } }
