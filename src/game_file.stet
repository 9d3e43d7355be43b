// Keeps a game's text in the file that the player named. No other module touches a file.
import file_changes { Snapshot }
import io
import system

pub type GameFile {
  pub readonly name: Text? = none,  // A game that has never been saved has none.
  contents: List<u8> = [],          // What this run last wrote to the file, or read on resuming.
  pub readonly last_write_failed: Bool = false,
}

// Every write returns one of these if it didn't work, and none if it did.
pub data FailedWrite { warning: Text }

pub fn GameFile.unsaved() -> GameFile { GameFile {} }

// Returns the file of a game that's to be resumed, and its text as far as `max_bytes`.
pub fn GameFile.open(name: Str, max_bytes: Size) -> (GameFile, Text) {
  var contents = List<u8>()
  io.open(path_of(name)).read_with(max_bytes: max_bytes, chunk => contents.extend(chunk))
  (GameFile { name, contents }, contents.utf8_lossy())
}

// Saves the text, and makes that file the game's if it worked.
pub fn GameFile.save_as(edit self, name: Str, text: Str) -> FailedWrite? {
  // Only the game's own file is replaced, and another becomes the game's only by being created.
  claim before GameFile.update(file, _) { file == old self and file.name == name }
  claim before io.save_new(path, contents, _) { path == path_of(name) and contents == text.bytes }
  claim self == old self or GameFile.update called or io.save_new returned _
  claim @name == old @name or (@name == name and io.save_new returned _)
  claim if io.save_new returned _ { @contents == text.bytes and not @last_write_failed }

  if @name == name { return @update(text) }
  io.save_new(path_of(name), text) catch e {
    return if e.reason is :exists { name_taken(name) } else { could_not_save(name, e) }
  }

  self = GameFile { name, contents: text.bytes }
  none
}

// Brings the file up to date, if there is one.
pub fn GameFile.update(edit self, text: Str) -> FailedWrite? {
  // The whole text goes to the game's file in one step, if that's missing or as this run left it.
  claim before Snapshot.replace_if_unchanged(expected, path, data, _) {
    old @name is some(own)
      and path == path_of(own)
      and data == text.bytes
      and (expected.bytes is none or expected.bytes == old @contents)
  }

  claim never uses files except [files.read, Snapshot.replace_if_unchanged]

  // Only this run's own text is ever taken for what it left there.
  claim @contents == old @contents or @contents == text.bytes
  claim if Snapshot.replace_if_unchanged returned _ { @contents == text.bytes }

  // A failure is never kept quiet.
  claim (result is none) == (@name is none or Snapshot.replace_if_unchanged returned _)
  claim @name == old @name and (@name is none or @last_write_failed == (result is not none))

  name = try @name
  attempt = attempt_write(path_of(name), @contents, text)
  if attempt.left_text { @contents = text.bytes }
  @last_write_failed = attempt.error is not none
  attempt.error.map(error => could_not_save(name, error))
}

// `left_text` is whether the attempt put its text in the file, as even one that fails may have.
data Attempt { error: io.Error?, left_text: Bool }

// A write can fail once the new file is in place, as when its folder can't be synced. The next
// write mustn't take that for a change by something else, so a failure is followed by a look.
fn attempt_write(path: Path, contents: [u8], text: Str) -> Attempt {
  // Another run of this game may have written the very same text. Finding it there after a failure
  // would then pass that run's file off as this one's, so it only counts if it wasn't there before.
  had_text = is_file_of(path, text)
  replace_or_create(path, contents, text) catch error {
    left_text = error.reason is not :changed and not had_text and is_file_of(path, text)
    return Attempt { error, left_text }
  }

  Attempt { error: none, left_text: true }
}

// Fails with `changed` if there's a file that holds anything but `contents`. A Snapshot expects
// either certain bytes or no file, and here both will do, so this tries one and then the other.
fn replace_or_create(path: Path, contents: [u8], text: Str) {
  (as_left, missing) = (Snapshot { bytes: copy contents }, Snapshot { bytes: none })
  as_left.replace_if_unchanged(path, text) catch io.Error { reason: :changed, .. } {
    missing.replace_if_unchanged(path, text)
  }
}

// Whether the file can be seen to hold the text. It doesn't read a pipe, which would wait.
fn is_file_of(path: Path, text: Str) -> Bool {
  (io.stat(path)?.kind == :file and io.read(path, max_bytes: text.size) == text.bytes) catch _ {
    false
  }
}

fn name_taken(name: Str) -> FailedWrite {
  FailedWrite { warning: "{name} already exists. Choose another name." }
}

fn could_not_save(name: Str, error: io.Error) -> FailedWrite {
  warning = if error.reason is :changed {
    "Couldn't save to {name}: something else has changed it. Save under another name."
  } else {
    "Couldn't save to {name}: {error.reason}."
  }

  FailedWrite { warning }
}

// Every name comes from the player, who may keep a game anywhere. None is ever read from a file.
fn path_of(name: Str) -> Path { system.any_path(name) }
