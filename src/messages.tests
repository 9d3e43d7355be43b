// The tests' own copies of messages that several of them expect. Keep these apart from the game's,
// or one slip would change both.

pub const changed =
  "Couldn't save to a.txt: something else has changed it. Save under another name."

pub const quit_warning = "Your game isn't saved. Type save and a file's name, or quit again."
