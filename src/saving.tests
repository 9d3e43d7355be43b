// What the player sees, and what the files hold, when a game's writes go wrong.
import file_details
import io
import system { FakeDisk }
import ./game { SeasonsPlayed }
import ./messages { changed, quit_warning }
import ./moves { Move }
import ./sample_files { game_saved_as, game_with_its_folder_away }

with Fs, Disk, FileInfo, FileControl = FakeDisk.new()

test "a failed write is told just above the prompt, or the game's last line" {
  var game = game_with_its_folder_away()
  warning = "Couldn't save to keep/a.txt: no such file or folder."
  first = game.respond("wait")
  expect first.count(line => line == warning) == 1
  expect first.last_items(3) == [
    "Floods to come: great, high, low, high, high, high, ...",
    warning,
    "Season 2 of 16. Your order, South? (or help)",
  ]

  for _ in 0..14 { _ = game.respond("wait") }
  expect game.respond("wait").last_items(3) == [
    "The treaty has run its term. North wins by 111 fields to 69.",
    warning,
    "The game is over. Type changes, history, map 3 or quit.",
  ]

  undone = game.respond("undo")
  expect undone[0] == "Season 16 is taken back."
  expect undone.last_items(2) == [warning, "Season 16 of 16. Your order, South? (or help)"]
}

test "every failed write is told once, in the last three lines of an answer that's otherwise as usual" (
  seasons: SeasonsPlayed,
  moves: [Move; 14],
) {
  set_time_limit(120s)
  var game = game_with_its_folder_away(), unsaved = seeded_session(194)
  warning = "Couldn't save to keep/a.txt: no such file or folder."
  for move in List.filled(seasons, Move.wait) + moves {
    typed = move.line_in(game)
    (answer, usual) = (game.respond(typed), unsaved.respond(typed))
    if move.should_write(usual) {
      expect answer.last_items(3).has(warning) and answer.last() == usual.last()
      expect answer.size == usual.size + 1 and answer.filter(line => line != warning) == usual
    } else {
      expect answer == usual
    }
  }
}

test "after a failed write, only a quit straight after the warning leaves" {
  var game = game_with_its_folder_away()
  _ = game.respond("wait")
  expect game.respond("quit") == [quit_warning]
  _ = game.respond("map")
  expect game.respond("q") == [quit_warning]
  expect game.respond("") == [] and not game.has_quit
  expect game.respond("quit") == [] and game.has_quit
}

test "one quit leaves once a write has succeeded, under any name" {
  var game = game_with_its_folder_away()
  _ = game.respond("wait")
  expect game.respond("quit") == [quit_warning]
  io.rename("away", "keep")
  name = each("keep/a.txt", "b.txt")
  expect game.respond("save {name}") == ["Saved to {name}."]
  expect game.respond("quit") == [] and game.has_quit
}

test "one quit leaves if the only write that failed wasn't to the game's own file" {
  var game = if each(true, false) { game_saved_as("a.txt") } else { seeded_session(194) }
  _ = game.respond("wait")
  expect game.respond("save missing/a.txt")
    == ["Couldn't save to missing/a.txt: no such file or folder."]
  expect game.respond("quit") == [] and game.has_quit
}

// Every file is in one folder, so all writes fail while that's away.
type QuittingStep = play(Move) | save_again | save_anew | save_refused | quit | move_folder

test "quit leaves exactly when the last write worked, or it has just warned me" (
  steps: [QuittingStep; 24],
) {
  io.make_folders("keep")
  io.save("taken.txt", "milk\n")
  var name = "keep/a.txt", game = game_saved_as(name)
  var is_away = false, is_unsaved = false, was_just_warned = false
  for at, step in steps {
    match step {
      :play(move) => if move.should_write(game.respond(move.line_in(game))) { is_unsaved = is_away }
      :save_again => {
        _ = game.respond("save {name}")
        is_unsaved = is_away
      }
      :save_anew => {
        _ = game.respond("save keep/{at}.txt")
        if not is_away { (name, is_unsaved) = ("keep/{at}.txt", false) }
      }
      :save_refused => _ = game.respond("save taken.txt")
      :quit => if is_unsaved and not was_just_warned { _ = game.respond("quit") }
      :move_folder => {
        if is_away { io.rename("away", "keep") } else { io.rename("keep", "away") }
        is_away = not is_away
      }
    }

    if step is not :play(:blank) | :move_folder { was_just_warned = step is :quit }

    // What would happen if I quit here.
    var trial = copy game
    should_leave = was_just_warned or not is_unsaved
    expect trial.respond("quit") == if should_leave { [] } else { [quit_warning] }
    expect trial.has_quit == should_leave
  }
}

test "another file or a link in the game's place is left alone, and a missing file is made again" {
  var game = game_saved_as("a.txt")
  io.rename("a.txt", "old.txt")
  if each(true, false) {
    io.save("a.txt", "milk\n")
  } else {
    io.save("list.txt", "milk\n")
    file_details.make_symlink("list.txt", "a.txt")
  }

  expect game.respond("save a.txt") == [changed]
  expect game.respond("foresight 4") == [changed, "North now looks 4 floods ahead."]
  expect io.read_text("a.txt") == "milk\n"

  io.remove("a.txt")
  expect not game.respond("wait").any(line => line.starts_with("Couldn't save"))
  expect io.read_text("a.txt") == io.read_text("old.txt") + "reinforce M4, wait\n"
}

// What something else might do to the game's file.
type Meddling =
  | write(List<u8>)
  | change_byte(at: u8, to: u8)
  | cut(size: u8)
  | extend(count: u16)
  | put_back(version: u8)
  | remove
  | play_in_another_run(Move)

// `versions` are all that this run has written.
fn meddle(meddling: Meddling, versions: [List<u8>]) {
  var bytes = copy versions[versions.size - 1]
  match meddling {
    :write(other) => bytes = other
    :change_byte(at, to) => bytes[Int(at) % bytes.size] = to
    :cut(size) => bytes.truncate(size)
    :extend(count) => bytes.grow_by(count, '\n')
    :put_back(version) => bytes = versions[Int(version) % versions.size]
    :remove => return io.remove("a.txt")
    :play_in_another_run(move) => {
      io.save("a.txt", bytes)
      (file, text) = GameFile.open("a.txt", saved_game.bytes_worth_reading)
      var other = Session.resume(saved_game.lines_of(text), file)
      _ = other.respond(move.line_in(other))
      return
    }
  }

  io.save("a.txt", bytes)
}

type SharingStep = play(Move) | save_again | meddle(Meddling)

test "a write goes through exactly when the file is missing, or as this run left it" (
  steps: [SharingStep; 16],
) {
  // The twin's file is never meddled with, so it has what each write should put.
  var game = game_saved_as("a.txt"), twin = game_saved_as("twin.txt")
  var versions: List<List<u8>> = [io.read("a.txt")]
  for step in steps {
    if step is :meddle(meddling) {
      meddle(meddling, versions)
      continue
    }

    before = Fs.files.get("a.txt").map(bytes => copy bytes)
    (answer, should_write) = if step is :play(move) {
      typed = move.line_in(game)
      (game.respond(typed), move.should_write(twin.respond(typed)))
    } else {
      (game.respond("save a.txt"), true)
    }

    is_foreign = before is not none and before != versions.last()
    expect answer.has(changed) == (should_write and is_foreign)
    if should_write and not is_foreign {
      versions.push(io.read("twin.txt"))
      expect Fs.files.get("a.txt") == versions.last()
    } else {
      expect Fs.files.get("a.txt") == before
    }
  }
}

test "a write that fails partway isn't taken for a change by something else" {
  var game = game_saved_as("a.txt"), twin = game_saved_as("twin.txt")
  good_changes = each(0..=15)
  Fs.failing_changes = [good_changes]
  _ = game.respond("wait")
  if good_changes == 15 { expect Fs.failing_changes.size == 1 }  // So no step was left out.

  Fs.failing_changes = []
  _ = twin.respond("wait")
  expect game.respond("wait") == twin.respond("wait")
  expect io.read("a.txt") == io.read("twin.txt")
}

test "a file that another run wrote isn't this run's, even if it has what this one failed to write" {
  var game = game_saved_as("a.txt"), twin = game_saved_as("twin.txt")
  _ = twin.respond("wait")
  io.copy_file("twin.txt", "a.txt")
  if each(true, false) { Fs.failing_changes = [0] }
  expect game.respond("wait").any(line => line.starts_with("Couldn't save"))

  Fs.failing_changes = []
  expect game.respond("wait").has(changed)
  expect io.read("a.txt") == io.read("twin.txt")
}
