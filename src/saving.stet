// A session's dealings with its file: resuming, saving, warning of a failed write, and refusing to
// quit after one. The file's text is in saved_game.stet, and its writing is in game_file.stet.
part of session

const not_saved = "Your game isn't saved. Type save and a file's name, or quit again."

// Goes on with the game in a file's lines. Fails at the first bad one.
pub fn Session.resume(lines: [Str], take file: GameFile, style: Style = :plain) -> Session {
  // The session has the file's header and every one of its seasons, as written.
  spec first = saved_game.header_line_count
  claim if succeeds {
    saved_game.parse_header(lines) returns written
      and result.header() == written
      and result.chronicle.past.size == lines.size - first
      and every at in 0..result.chronicle.past.size {
        saved_game.parse_season(lines[first + at]) == result.chronicle.past[at].orders
      }
  }

  Header { seed, player, foresight, undone } = saved_game.parse_header(lines)
  Session { chronicle: saved_game.replay(seed, lines), player, foresight, style, undone, file }
}

fn Session.header(self) -> Header {
  Header { seed: @chronicle.seed, player: @player, foresight: @foresight, undone: @undone }
}

fn Session.saved_text(self) -> Text { saved_game.text(@header(), @chronicle.orders()) }

fn Session.save(edit self, name: Str) -> Text {
  @file.save_as(name, @saved_text())?.warning else "Saved to {name}."
}

fn Session.update_file(edit self) -> FailedWrite? { @file.update(@saved_text()) }

// An answer with a map is taller than many terminals, so a warning goes just above its last line.
fn with_warning(take answer: List<Text>, failure: FailedWrite?) -> List<Text> {
  if failure is some(failed) { answer.insert(answer.size - 1, failed.warning) }
  answer
}

// A game whose last write failed is left only by a second quit, straight after the first.
fn Session.quit(edit self, just_refused_to_quit: Bool) -> List<Text> {
  if @file.last_write_failed and not just_refused_to_quit {
    @just_refused_to_quit = true
    return [not_saved]
  }

  @has_quit = true
  []
}
