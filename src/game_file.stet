// Keeps a game's text in the file that the player named. No other module touches a file.
import io
import system

pub type GameFile {
  pub readonly name: Text? = none,  // A game that has never been saved has none.
  pub readonly last_write_failed: Bool = false,
}

pub fn GameFile.unsaved() -> GameFile { GameFile {} }

// Returns the file of a game that's to be resumed, and its text as far as `max_bytes`.
pub fn GameFile.open(name: Str, max_bytes: Size) -> (GameFile, Text) {
  var contents = List<u8>()
  io.open(path_of(name)).read_with(max_bytes: max_bytes, chunk => contents.extend(chunk))
  (GameFile { name }, contents.utf8_lossy())
}

// Saves the text, and makes that file the game's if it worked. Returns the answer to `save`.
pub fn GameFile.save_as(edit self, name: Str, text: Str) -> Text {
  // Only the game's own file is replaced, and another becomes the game's only by being created.
  claim before GameFile.update(file, _) { file == old self and file.name == name }
  claim before io.save_new(path, contents, _) { path == path_of(name) and contents == text.bytes }
  claim self == old self or GameFile.update called or io.save_new returned _
  claim @name == old @name or (@name == name and io.save_new returned _)
  claim if io.save_new returned _ { not @last_write_failed }

  if @name == name { return @update(text) else "Saved to {name}." }
  io.save_new(path_of(name), text) catch e {
    if e.reason is :exists { return "{name} already exists. Choose another name." }
    return complaint(name, e)
  }

  self = GameFile { name }
  "Saved to {name}."
}

// Brings the file up to date, if there is one. Returns what to tell the player if that failed.
pub fn GameFile.update(edit self, text: Str) -> Text? {
  // The whole text replaces the game's file in one step, and a failure is never kept quiet.
  claim before io.save(path, contents, durable) {
    old @name is some(own) and path == path_of(own) and contents == text.bytes and durable
  }

  claim (result is none) == (@name is none or io.save returned _)
  claim @name == old @name and (@name is none or @last_write_failed == (result is not none))
  claim never uses files except [io.save]

  name = try @name
  io.save(path_of(name), text) catch e {
    @last_write_failed = true
    return complaint(name, e)
  }

  @last_write_failed = false
  none
}

fn complaint(name: Str, failure: io.Error) -> Text { "Couldn't save to {name}: {failure.reason}." }

// Every name comes from the player, who may keep a game anywhere. None is ever read from a file.
fn path_of(name: Str) -> Path { system.any_path(name) }
