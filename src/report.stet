// Puts the state of a game, and what happened in a season, into words.
import ./game { Game, Orders, season_count }
import ./grid { Field, all_fields }
import ./terrain { Order, Shift }
import ./treaty { Deeds, Estate }

const floods_shown = 6

pub fn list_fields(fields: [Field]) -> Text { fields.map(field => "{field}").join(" ") }

pub fn standing(game: Game) -> Text {
  Estate.all
    .map(estate => {
      "{estate.title} has {game.deeds.held_by(estate)} fields and {game.timber(estate)} timber."
    })
    .join(" ")
}

pub fn coming_floods(game: Game) -> Text {
  floods = game.almanac[game.seasons_played..]
  names = floods.first_items(floods_shown).map(flood => flood.name).join(", ")
  "Floods to come: {names}{if floods.size > floods_shown { ", ..." } else { "." }}"
}

pub fn season_title(game: Game) -> Text { "Season {game.seasons_played + 1} of {season_count}" }

pub fn verdict(game: Game) -> Text {
  if game.lead(:north) == 0 { return "The treaty has run its term, and it's a draw." }
  winner: Estate = if game.lead(:north) > 0 { :north } else { :south }
  score = "{game.deeds.held_by(winner)} fields to {game.deeds.held_by(winner.rival())}"
  "The treaty has run its term. {winner.title} wins by {score}."
}

// Tells the whole of one season.
pub fn season(before: Game, orders: Orders, shifts: [Shift], after: Game) -> List<Text> {
  works = Estate.all.map(estate => work_done(estate, orders.of(estate))).join(" ")
  [works] + flood(before, shifts, after)
}

fn work_done(estate: Estate, order: Order?) -> Text {
  Order { work, field } = order else return "{estate.title} waited."
  match work {
    :reinforce => "{estate.title} built a wall at {field}."
    :clear => "{estate.title} cleared the trees at {field}."
    :dig => "{estate.title} dug a ditch at {field}."
  }
}

// Tells what one flood did.
pub fn flood(before: Game, shifts: [Shift], after: Game) -> List<Text> {
  size = before.almanac[before.seasons_played].name
  heading = "The {size} flood of season {before.seasons_played + 1}:"
  if shifts.is_empty() { return ["{heading} the banks hold."] }

  var events = gains(before.deeds, after.deeds)
  kept = shifts.filter(shift => {
    shift.movement == :creep and before.deeds.owner(shift.field) == after.deeds.owner(shift.field)
  })

  if not kept.is_empty() {
    events.push(
      "The river creeps past {list_fields(kept.map(shift => shift.field))}, with no change of owner."
    )
  }

  for shift in shifts {
    if shift.movement == :cutoff {
      events.push("CUTOFF! The river breaks through at {shift.field}, and the border stays behind.")
    }
  }

  events.append(strandings(before, after))
  [heading] + events.map(event => "  {event}")
}

// Names every field that has changed hands.
pub fn gains(before: Deeds, after: Deeds) -> List<Text> {
  var lines = List<Text>()
  for estate in Estate.all {
    gained =
      all_fields.filter(field => after.owner(field) == estate and before.owner(field) != estate)
    if not gained.is_empty() { lines.push("{estate.title} gains {list_fields(gained)}.") }
  }

  lines
}

fn strandings(before: Game, after: Game) -> List<Text> {
  var lines = List<Text>()
  for estate in Estate.all {
    kept = all_fields.filter(
      field => before.deeds.owner(field) == estate and after.deeds.owner(field) == estate
    )
    cut_off = kept.filter(field => after.is_stranded(field) and not before.is_stranded(field))
    rejoined = kept.filter(field => before.is_stranded(field) and not after.is_stranded(field))
    if not cut_off.is_empty() {
      lines.push("{estate.title} keeps {list_fields(cut_off)}, stranded across the water.")
    }

    if not rejoined.is_empty() {
      lines.push("{estate.title} can reach {list_fields(rejoined)} again.")
    }
  }

  lines
}
