// Puts the state of a game, and what happened in a season, into words.
import unicode
import ./game { Game, Orders, season_count }
import ./grid { Field, all_fields }
import ./terrain { Ground, Order, Shift }
import ./treaty { Deeds, Estate }

pub fn list_fields(fields: [Field]) -> Text { fields.map(field => "{field}").join(" ") }

pub fn standing(game: Game) -> Text {
  Estate.all
    .map(estate => {
      "{estate.title} has {game.deeds.held_by(estate)} fields and {game.timber(estate)} timber."
    })
    .join(" ")
}

pub fn coming_floods(game: Game, floods_shown: Size) -> Text {
  floods = game.almanac[game.seasons_played..]
  names = floods.first_items(floods_shown).map(flood => flood.name).join(", ")
  "Floods to come: {names}{if floods.size > floods_shown { ", ..." } else { "." }}"
}

pub fn floods_ahead(count: Int) -> Text { "{count.with_noun("flood", "floods")} ahead" }

pub fn season_title(game: Game) -> Text { "Season {game.seasons_played + 1} of {season_count}" }

pub fn verdict(game: Game) -> Text {
  if game.lead(:north) == 0 { return "The treaty has run its term, and it's a draw." }
  winner: Estate = if game.lead(:north) > 0 { :north } else { :south }
  score = "{game.deeds.held_by(winner)} fields to {game.deeds.held_by(winner.rival())}"
  "The treaty has run its term. {winner.title} wins by {score}."
}

// What the verdict adds if any seasons were taken back.
pub fn taken_back(count: Int) -> Text {
  match count {
    0 => ""
    1 => " You took back 1 season."
    else => " You took back {count} seasons."
  }
}

pub fn field_details(game: Game, field: Field) -> Text {
  owner = "{field} is {game.deeds.owner(field).title}'s"
  if field.is_rim() { return "{owner}: rock, which never wears." }
  ground = game.terrain.ground(field)
  place = if game.is_stranded(field) { ", stranded across the water" } else { "" }
  "{owner}{place}: {ground_name(ground)}, with a strength of {ground.strength}."
}

fn ground_name(ground: Ground) -> Text {
  trees = if ground.is_wooded { "wooded " } else { "" }
  earthwork = if ground.earthwork is some(built) { " and a {built.name}" } else { "" }
  "{trees}{ground.soil.name}{earthwork}"
}

// Lists the fields that the next flood would wear, from source to mouth.
pub fn banks(game: Game) -> List<Text> {
  next = game.almanac[game.seasons_played]
  var wear_by_field = Map<Field, Int>()
  for strike in game.terrain.strikes(next) {
    wear_by_field.get_or_insert(strike.field, 0) += strike.wear
  }

  if wear_by_field.is_empty() { return ["The coming {next.name} flood won't wear any bank."] }
  shifts = game.terrain.flooded(next).shifts
  var rows: List<List<Text>> = [["Field", "Owner", "Ground", "Strength", "Wear"]]
  for field, wear in wear_by_field {
    ground = game.terrain.ground(field)
    var row: List<Text> = [
      "{field}",
      game.deeds.owner(field).title,
      ground_name(ground),
      "{ground.strength}",
      "{wear}",
    ]

    if shifts.first_where(shift => shift.field == field) is some(shift) {
      row.push(shift.movement.name)
    }

    rows.push(row)
  }

  listing = unicode.format_table(rows, [:left, :left, :left, :right, :right])
  ["The coming {next.name} flood, if nobody acts:"] + listing.lines().map(line => "  {line}")
}

// Tells the whole of one season.
pub fn season(before: Game, orders: Orders, shifts: [Shift], after: Game) -> List<Text> {
  works = Estate.all.map(estate => work_done(estate, orders.of(estate))).join(" ")
  [works] + flood(before, shifts, after)
}

fn work_done(estate: Estate, order: Order?) -> Text {
  Order { work, field } = order else return "{estate.title} waited."
  match work {
    :reinforce => "{estate.title} built a wall at {field}."
    :clear => "{estate.title} cleared the trees at {field}."
    :dig => "{estate.title} dug a ditch at {field}."
  }
}

// Tells what one flood did.
pub fn flood(before: Game, shifts: [Shift], after: Game) -> List<Text> {
  size = before.almanac[before.seasons_played].name
  heading = "The {size} flood of season {before.seasons_played + 1}:"
  if shifts.is_empty() { return ["{heading} the banks hold."] }

  events = gains(before.deeds, after.deeds)
    + creep_with_no_new_owner(before.deeds, shifts, after.deeds)
    + cutoffs(shifts)
    + strandings(before, after)
    + creep_before_a_cutoff(before, after)
  [heading] + events.map(event => "  {event}")
}

// Names every field that has changed hands.
pub fn gains(before: Deeds, after: Deeds) -> List<Text> {
  var lines = List<Text>()
  for estate in Estate.all {
    gained =
      all_fields.filter(field => after.owner(field) == estate and before.owner(field) != estate)
    if not gained.is_empty() { lines.push("{estate.title} gains {list_fields(gained)}.") }
  }

  lines
}

fn creep_with_no_new_owner(before: Deeds, shifts: [Shift], after: Deeds) -> List<Text> {
  passed = shifts
    .filter(shift => shift.movement == :creep)
    .map(shift => shift.field)
    .filter(field => before.owner(field) == after.owner(field))
  if passed.is_empty() { return [] }
  ["The river creeps past {list_fields(passed)}, with no change of owner."]
}

fn cutoffs(shifts: [Shift]) -> List<Text> {
  shifts
    .filter(shift => shift.movement == :cutoff)
    .map(shift => "CUTOFF! The river breaks through at {shift.field}, and the border stays behind.")
}

// Names the fields that are newly across the water from their owner, and those that no longer are.
fn strandings(before: Game, after: Game) -> List<Text> {
  var lines = List<Text>()
  for estate in Estate.all {
    held = all_fields.filter(field => after.deeds.owner(field) == estate)
    were_stranded =
      held.filter(field => before.deeds.owner(field) == estate and before.is_stranded(field))
    cut_off = held.filter(field => after.is_stranded(field) and not were_stranded.has(field))
    rejoined = were_stranded.filter(field => not after.is_stranded(field))
    if not cut_off.is_empty() {
      lines.push("{estate.title} keeps {list_fields(cut_off)}, stranded across the water.")
    }

    if not rejoined.is_empty() {
      lines.push("{estate.title} can reach {list_fields(rejoined)} again.")
    }
  }

  lines
}

// Creep takes a field across the river, so one that changed hands and ends on the bank where it
// began was put back by a cutoff.
fn creep_before_a_cutoff(before: Game, after: Game) -> List<Text> {
  put_back = all_fields.filter(field => {
    before.deeds.owner(field) != after.deeds.owner(field)
      and before.terrain.river.bank_of(field) == after.terrain.river.bank_of(field)
  })

  if put_back.is_empty() { return [] }
  ["The border moved at {list_fields(put_back)} by creep, before the cutoff."]
}
