// Lays out a game's maps: which position each one shows, which floods its marks cover, and the
// words around it. The drawing itself is in map.stet.
import ./chronicle { Chronicle }
import ./command
import ./computer { Outcome }
import ./game { Game }
import ./grid { Field }
import ./map { Marks, Style }
import ./report
import ./terrain { Order }
import ./treaty { Deeds, Estate }

// Gains and losses are the viewer's.
pub data Atlas { chronicle: read Chronicle, viewer: Estate, style: Style }

// The map as it stands, with the last flood's gains and losses.
pub fn Atlas.valley(self) -> List<Text> {
  earlier = @chronicle.past.last_items(1).map(season => season.start.deeds)
  threatened = computer.project(@chronicle.game, @viewer, none, 1)
    .flat_map(outcome => outcome.shifts.map(shift => shift.field))
  @draw(@chronicle.game, earlier, threatened)
}

pub fn Atlas.valley_with_key(self) -> List<Text> { @valley() + map.key(@viewer) }

// The answer to `map 3`.
pub fn Atlas.past_map(self, number: Int) -> List<Text> {
  past = @chronicle.past
  if not (0 <= number <= past.size) { return ["There are maps for seasons 0 to {past.size}."] }
  game = @chronicle.game_after(number)
  if number == 0 { return ["When the treaty was signed:"] + @draw(game, []) }

  season = past[number - 1]
  ["After season {number}:"] + @draw(game, [season.start.deeds]) + season.story
}

// The answer to `changes`.
pub fn Atlas.changes(self) -> List<Text> {
  now = @chronicle.game
  ["Since the treaty was signed:"]
    + @draw(now, @chronicle.past.map(season => season.start.deeds))
    + report.gains(@chronicle.game_after(0).deeds, now.deeds)
    + [report.standing(now)]
}

// The answer to `forecast`, given the seasons that would follow the viewer's order.
pub fn Atlas.forecast(self, order: Order?, outcomes: [Outcome]) -> List<Text> {
  now = @chronicle.game
  var future = now, earlier = List<Deeds>(), story = List<Text>()
  for outcome in outcomes {
    earlier.push(future.deeds)
    story.append(report.flood(future, outcome.shifts, outcome.game))
    future = outcome.game
  }

  held = future.deeds.held_by(@viewer)
  ["FORECAST, if you {command.order_text(order)} now and then nobody acts:"]
    + @draw(future, earlier)
    + story
    + ["You would hold {held} fields, and you hold {now.deeds.held_by(@viewer)} now."]
}

fn Atlas.draw(self, game: Game, earlier: [Deeds], threatened: [Field] = []) -> List<Text> {
  map.draw(game, Marks { viewer: @viewer, earlier, threatened }, @style)
}
