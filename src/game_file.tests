// The game's file is replaced only while it's as this run left it, whatever else has been at it.
import file_details
import sim
import system { FakeDisk }
import tasks
import server/scenarios { read_file, run_command, write_file }
import ./main { ask, start_game, with_tool }
import ./messages { changed }
import ./moves { Move }
import ./sample_files { duel, duel_after, game_saved_as }
import ./saved_game
import ./session { Session }

test "another file or a link in the game's place is left alone, and a missing file is made again"
    with Fs, Disk, FileInfo, FileControl = FakeDisk.new() {
  var game = game_saved_as("a.txt")
  io.rename("a.txt", "old.txt")
  if each(true, false) {
    io.save("a.txt", "milk\n")
  } else {
    io.save("list.txt", "milk\n")
    file_details.make_symlink("list.txt", "a.txt")
  }

  expect game.respond("save a.txt") == [changed]
  expect game.respond("foresight 4") == [changed, "North now looks 4 floods ahead."]
  expect io.read_text("a.txt") == "milk\n"

  io.remove("a.txt")
  expect not game.respond("wait").any(line => line.starts_with("Couldn't save"))
  expect io.read_text("a.txt") == io.read_text("old.txt") + "reinforce M4, wait\n"
}

test "a game that was left open doesn't wipe out the seasons of another run" with scenarios {
  with_tool(() => {
    game = start_game("--seed 194")
    for line in ["save a.txt", "wait"] { _ = ask(game, line) }
    _ = run_command("--resume a.txt", input: "wait\n".repeat(9) + "quit\n")
    later = read_file("a.txt") else panic("it was saved")
    expect later.lines().size == 15

    expect ask(game, "wait")
      .ends_with("\n{changed}\nSeason 3 of 16. Your order, South? (or help)\n")
    expect read_file("a.txt") == later
    expect ask(game, "save b.txt") == "Saved to b.txt.\n"
    expect read_file("b.txt") == duel_after(2)
    game.type_text("quit\n")
    expect game.wait_for_exit(1s) == 0
  })
}

test "a resumed file is replaced only while it has the bytes that were read or written"
    with scenarios {
  with_tool(() => {
    write_file("a.txt", "\u{feff}" + duel_after(1).replace("\n", "\r\n"))
    game = start_game("--resume a.txt")
    for _ in 0..2 { expect not ask(game, "wait").contains("Couldn't save") }
    expect read_file("a.txt") == duel_after(3)

    edited = duel_after(3).replace("foresight 4", "foresight 2")
    write_file("a.txt", edited)
    expect ask(game, "undo").contains("\n{changed}\n")
    expect read_file("a.txt") == edited

    write_file("a.txt", duel_after(3))
    expect not ask(game, "undo").contains("Couldn't save")
    expect read_file("a.txt") == duel_after(1).replace("undone 0", "undone 2")
  })
}

test "of two runs that save under one new name at once, only one gets it" with scenarios {
  with_tool(() => {
    var shown = List<Text>()
    simulate(except: sim.FaultKind.all, () => {
      shown = tasks.map_index(2, seed => run_command("--seed {seed}", input: "save a.txt\n").stdout)
    })

    winner =
      shown.find_where(output => output.ends_with("Saved to a.txt.\n")) else panic("one wins")
    expect shown[1 - winner].ends_with("a.txt already exists. Choose another name.\n")
    expect read_file("a.txt") == duel_after(0).replace("194", "{winner}")
  })
}

test "if two runs write a shared file at once, the first keeps it and the other is warned"
    with scenarios {
  with_tool(() => {
    write_file("a.txt", duel_after(4))
    games = [start_game("--resume a.txt"), start_game("--resume a.txt")]
    if each(true, false) { scenarios.remove_file("a.txt") }

    // Each step of a save may be resumed late, and together those mustn't outlast `ask`.
    sim.set_max_delay(10ms)
    var answers = List<Text>()
    simulate(except: sim.FaultKind.all, () => {
      answers = tasks.map_index(2, at => ask(games[at], ["dig D5", "wait"][at]))
    })

    texts: List<Text> = [duel, duel.replace("dig D5", "wait")]
    winner = texts.find_where(text => read_file("a.txt") == text) else panic("it has one's game")
    expect not answers[winner].contains("Couldn't save") and answers[1 - winner].contains(changed)
    expect ask(games[winner], "save a.txt") == "Saved to a.txt.\n"
    expect ask(games[1 - winner], "save a.txt") == "{changed}\n"
    expect read_file("a.txt") == texts[winner]
  })
}

// What something else might do to the game's file.
type Meddling =
  | write(List<u8>)
  | change_byte(at: u8, to: u8)
  | cut(size: u8)
  | extend(count: u16)
  | put_back(version: u8)
  | remove
  | play_in_another_run(Move)

// `versions` are all that this run has written.
fn meddle(meddling: Meddling, versions: [List<u8>]) {
  var bytes = copy versions[versions.size - 1]
  match meddling {
    :write(other) => bytes = other
    :change_byte(at, to) => bytes[Int(at) % bytes.size] = to
    :cut(size) => bytes.truncate(size)
    :extend(count) => bytes.grow_by(count, '\n')
    :put_back(version) => bytes = versions[Int(version) % versions.size]
    :remove => return io.remove("a.txt")
    :play_in_another_run(move) => {
      io.save("a.txt", bytes)
      (file, text) = GameFile.open("a.txt", saved_game.bytes_worth_reading)
      var other = Session.resume(saved_game.lines_of(text), file)
      _ = other.respond(move.line_in(other))
      return
    }
  }

  io.save("a.txt", bytes)
}

type SharingStep = play(Move) | save_again | meddle(Meddling)

test "a write goes through exactly when the file is missing, or as this run left it" (
  steps: [SharingStep; 16],
) with Fs, Disk, FileInfo, FileControl = FakeDisk.new() {
  // The twin's file is never meddled with, so it has what each write should put.
  var game = game_saved_as("a.txt"), twin = game_saved_as("twin.txt")
  var versions: List<List<u8>> = [io.read("a.txt")]
  for step in steps {
    if step is :meddle(meddling) {
      meddle(meddling, versions)
      continue
    }

    before = Fs.files.get("a.txt").map(bytes => copy bytes)
    (answer, should_write) = if step is :play(move) {
      typed = move.line_in(game)
      (game.respond(typed), move.should_write(twin.respond(typed)))
    } else {
      (game.respond("save a.txt"), true)
    }

    is_foreign = before is not none and before != versions.last()
    expect answer.has(changed) == (should_write and is_foreign)
    if should_write and not is_foreign {
      versions.push(io.read("twin.txt"))
      expect Fs.files.get("a.txt") == versions.last()
    } else {
      expect Fs.files.get("a.txt") == before
    }
  }
}

test "a write that fails partway isn't taken for a change by something else"
    with Fs, Disk, FileInfo, FileControl = FakeDisk.new() {
  var game = game_saved_as("a.txt"), twin = game_saved_as("twin.txt")
  good_changes = each(0..=15)
  Fs.failing_changes = [good_changes]
  _ = game.respond("wait")
  if good_changes == 15 { expect Fs.failing_changes.size == 1 }  // So no step was left out.

  Fs.failing_changes = []
  _ = twin.respond("wait")
  expect game.respond("wait") == twin.respond("wait")
  expect io.read("a.txt") == io.read("twin.txt")
}

test "a file that another run wrote isn't this run's, even if it has what this one failed to write"
    with Fs, Disk, FileInfo, FileControl = FakeDisk.new() {
  var game = game_saved_as("a.txt"), twin = game_saved_as("twin.txt")
  _ = twin.respond("wait")
  io.copy_file("twin.txt", "a.txt")
  if each(true, false) { Fs.failing_changes = [0] }
  expect game.respond("wait").any(line => line.starts_with("Couldn't save"))

  Fs.failing_changes = []
  expect game.respond("wait").has(changed)
  expect io.read("a.txt") == io.read("twin.txt")
}
