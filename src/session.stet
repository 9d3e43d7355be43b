// A player's game against the computer. It takes whole lines, and answers with whole lines.
part saving
part proofs/changing_foresight, proofs/shown_floods, proofs/undo

import ./atlas { Atlas }
import ./chronicle { Chronicle }
import ./command { Command }
import ./computer { Foresight }
import ./game { Game, Orders }
import ./game_file { FailedWrite, GameFile }
import ./map { Style }
import ./report
import ./saved_game { Header, Undone }
import ./terrain { Order }
import ./treaty { Estate }

const rules: Str = embed "rules.txt"

const game_over = "The game is over. Type changes, history, map 3 or quit."

// How many floods the player's forecasts and hints look ahead.
const player_foresight = 4

const min_floods_shown = 6

pub type Session {
  pub readonly chronicle: Chronicle,
  player: Estate,
  foresight: Foresight,
  style: Style,
  undone: Undone = 0,
  file: GameFile = GameFile.unsaved(),
  just_refused_to_quit: Bool = false,
  pub readonly has_quit: Bool = false,
}

pub fn Session.start(header: Header, style: Style = :plain) -> Session {
  Header { seed, player, foresight, undone } = header
  Session { chronicle: Chronicle(seed), player, foresight, style, undone }
}

pub fn Session.game(self) -> read Game { @chronicle.game }

pub fn Session.opening(self) -> List<Text> {
  role =
    "You are {@player.title}. Hold more fields than {@player.rival().title} when the treaty ends."
  [role, ""] + @overview()
}

pub fn Session.respond(edit self, line: Str) -> List<Text> {
  // A game whose last write failed is left only if the answer before this one was the warning.
  spec before = old self
  claim if @has_quit and not before.has_quit and before.file.last_write_failed {
    before.just_refused_to_quit
  }

  claim if @just_refused_to_quit {
    if line.is_blank() { before.just_refused_to_quit } else { result == [not_saved] }
  }

  if line.is_blank() { return [] }

  // Any other line ends the refusal, even a mistake, so this has to come before the parsing.
  just_refused_to_quit = replace(edit @just_refused_to_quit, false)
  given = command.parse(line) catch mistake { return [mistake.message] }
  match given {
    :give(order) => @give(order)
    :forecast(order) => @forecast(order)
    :hint => if @game().is_over() { [game_over] } else { [@hint()] }
    :banks => if @game().is_over() { [game_over] } else { report.banks(@game()) }
    :look(field) => [report.field_details(@game(), field)]
    :map => @overview()
    :past_map(number) => @atlas().past_map(number)
    :changes => @atlas().changes()
    :history => @chronicle.history()
    :foresight => ["{@player.rival().title} looks {report.floods_ahead(@foresight)}."]
    :set_foresight(foresight) => @set_foresight(foresight)
    :undo => @undo()
    :save(name) => [@save(name)]
    :rules => rules.lines().map(rule => copy rule)
    :help => command.help.lines().map(entry => copy entry)
    :quit => @quit(just_refused_to_quit)
  }
}

// Has the computer play both estates to the end, and returns all that there is to see.
pub fn Session.watch(edit self) -> List<Text> {
  var lines = @atlas().valley_with_key()
  while not @game().is_over() {
    story = @play_season(computer.choose(@game(), @player, @foresight))
    lines.append([""] + @atlas().valley() + [""] + story + [report.standing(@game())])
  }

  lines + [""] + @atlas().changes() + [report.verdict(@game())]
}

fn Session.give(edit self, order: Order?) -> List<Text> {
  if @objection(order) is some(objection) { return [objection] }
  story = @play_season(order)
  with_warning([""] + @atlas().valley() + [""] + story + [""] + @prospects(), @update_file())
}

// Returns why the player can't give the order now, or none if they can.
fn Session.objection(self, order: Order?) -> Text? {
  if @game().is_over() { return game_over }
  given = try order
  refusal = try @game().refusal(@player, given)
  "{given.field} {refusal.reason}."
}

fn Session.play_season(edit self, order: Order?) -> List<Text> {
  proved require not @game().is_over() and @game().allows(@player, order)

  // The computer chooses from the game as the season began, so it can't have seen this order.
  spec before = old self
  spec chosen = computer.choose(before.game(), before.player.rival(), before.foresight)
  claim @game() == before.game().after(
    if before.player == :north {
      Orders { north: order, south: chosen }
    } else {
      Orders { north: chosen, south: order }
    }
  )

  reply = computer.choose(@game(), @player.rival(), @foresight)
  orders = match @player {
    :north => Orders { north: order, south: reply }
    :south => Orders { north: reply, south: order }
  }

  @chronicle.carry_out(orders)
}

fn Session.undo(edit self) -> List<Text> {
  if @chronicle.past.is_empty() { return ["There's nothing to take back."] }
  if @undone == Int.max_value() { return ["No more undos can be counted."] }
  @take_back()
  with_warning(["Season {@chronicle.past.size + 1} is taken back."] + @overview(), @update_file())
}

fn Session.take_back(edit self) {
  proved require not @chronicle.past.is_empty()

  @chronicle.take_back()
  @undone += 1
}

fn Session.set_foresight(edit self, foresight: Foresight) -> List<Text> {
  // It's written to the same file, and nothing else changes: not the game, its past seasons or the
  // count of undos.
  spec before = old self
  claim self == Session { ..before, foresight, file: @file } and @file.name == before.file.name

  // The computer gets to see no flood unless the prompt listed it, or this answer does.
  claim min(foresight, @game().seasons_left()) <= before.floods_shown()
    or result.last() == report.coming_floods(@game(), foresight)

  sees_unshown_floods = min(foresight, @game().seasons_left()) > @floods_shown()
  @foresight = foresight

  var lines = List<Text>()
  if @update_file() is some(failed) { lines.push(failed.warning) }
  lines.push("{@player.rival().title} now looks {report.floods_ahead(foresight)}.")
  if sees_unshown_floods { lines.push(report.coming_floods(@game(), @floods_shown())) }
  lines
}

fn Session.forecast(self, order: Order?) -> List<Text> {
  if @objection(order) is some(objection) { return [objection] }
  @atlas().forecast(order, computer.project(@game(), @player, order, player_foresight))
}

fn Session.hint(self) -> Text {
  order = computer.choose(@game(), @player, player_foresight)
  "In your place, the computer would {command.order_text(order)}."
}

fn Session.atlas(self) -> Atlas {
  Atlas { chronicle: @chronicle, viewer: @player, style: @style }
}

// The answer to `map`.
fn Session.overview(self) -> List<Text> { @atlas().valley_with_key() + [""] + @prospects() }

// How many floods the prompt lists, if that many are left.
fn Session.floods_shown(self) -> Size { max(min_floods_shown, @foresight) }

// What the player needs to know before the next order, ending with the prompt.
fn Session.prospects(self) -> List<Text> {
  if @game().is_over() {
    return [report.verdict(@game()) + report.taken_back(@undone), game_over]
  }

  [
    report.standing(@game()),
    report.coming_floods(@game(), @floods_shown()),
    "{report.season_title(@game())}. Your order, {@player.title}? (or help)",
  ]
}
