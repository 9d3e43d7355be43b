// Leaving a game, and the warning if its last write failed.
import io
import system { FakeDisk }
import server/scenarios { read_file, run_command }
import ./main { ask, start_game, with_tool }
import ./messages { quit_warning }
import ./moves { Move }
import ./sample_files { duel_after, game_saved_as, game_with_its_folder_away }
import ./session { seeded_session }

test "quit and the end of the input both end the program" with scenarios {
  with_tool(() => {
    result = run_command("--seed 7 --estate north", input: each("", "quit\nwait\n"))
    expect result.exit_code == 0
    expect result.stdout.ends_with("Season 1 of 16. Your order, North? (or help)\n")
  })
}

test "after a failed write, only a quit straight after the warning leaves"
    with Fs, Disk, FileInfo, FileControl = FakeDisk.new() {
  var game = game_with_its_folder_away()
  _ = game.respond("wait")
  expect game.respond("quit") == [quit_warning]
  _ = game.respond("map")
  expect game.respond("q") == [quit_warning]
  expect game.respond("") == [] and not game.has_quit
  expect game.respond("quit") == [] and game.has_quit
}

test "one quit leaves once a write has succeeded, under any name"
    with Fs, Disk, FileInfo, FileControl = FakeDisk.new() {
  var game = game_with_its_folder_away()
  _ = game.respond("wait")
  expect game.respond("quit") == [quit_warning]
  io.rename("away", "keep")
  name = each("keep/a.txt", "b.txt")
  expect game.respond("save {name}") == ["Saved to {name}."]
  expect game.respond("quit") == [] and game.has_quit
}

test "one quit leaves if the only write that failed wasn't to the game's own file"
    with Fs, Disk, FileInfo, FileControl = FakeDisk.new() {
  var game = if each(true, false) { game_saved_as("a.txt") } else { seeded_session(194) }
  _ = game.respond("wait")
  expect game.respond("save missing/a.txt")
    == ["Couldn't save to missing/a.txt: no such file or folder."]
  expect game.respond("quit") == [] and game.has_quit
}

// Every file is in one folder, so all writes fail while that's away.
type QuittingStep = play(Move) | save_again | save_anew | save_refused | quit | move_folder

test "quit leaves exactly when the last write worked, or it has just warned me" (
  steps: [QuittingStep; 24],
) with Fs, Disk, FileInfo, FileControl = FakeDisk.new() {
  io.make_folders("keep")
  io.save("taken.txt", "milk\n")
  var name = "keep/a.txt", game = game_saved_as(name)
  var is_away = false, is_unsaved = false, was_just_warned = false
  for at, step in steps {
    match step {
      :play(move) => if move.should_write(game.respond(move.line_in(game))) { is_unsaved = is_away }
      :save_again => {
        _ = game.respond("save {name}")
        is_unsaved = is_away
      }
      :save_anew => {
        _ = game.respond("save keep/{at}.txt")
        if not is_away { (name, is_unsaved) = ("keep/{at}.txt", false) }
      }
      :save_refused => _ = game.respond("save taken.txt")
      :quit => if is_unsaved and not was_just_warned { _ = game.respond("quit") }
      :move_folder => {
        if is_away { io.rename("away", "keep") } else { io.rename("keep", "away") }
        is_away = not is_away
      }
    }

    if step is not :play(:blank) | :move_folder { was_just_warned = step is :quit }

    // What would happen if I quit here.
    var trial = copy game
    should_leave = was_just_warned or not is_unsaved
    expect trial.respond("quit") == if should_leave { [] } else { [quit_warning] }
    expect trial.has_quit == should_leave
  }
}

test "a second quit or the end of the input leaves an unsaved game, with 0 and no write"
    with scenarios {
  with_tool(() => {
    game = start_game("--seed 194")
    _ = ask(game, "save a.txt")
    scenarios.set_disk_fault(:full)
    _ = ask(game, "wait")
    scenarios.set_disk_fault(:ok)
    does_quit = each(true, false)
    if does_quit { expect ask(game, "quit") == "{quit_warning}\n" }

    shown = game.stdout()
    if does_quit { game.type_text("\nquit\n") } else { game.close_input() }
    expect game.wait_for_exit(1s) == 0
    expect game.stdout() == shown and read_file("a.txt") == duel_after(0)
  })
}
