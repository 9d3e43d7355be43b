import random
import ./grid { all_fields }
import ./samples { bend, field_named, headings, oxbow, river_along, straight }

test "a course that isn't a whole river is refused" {
  letters = each(
    "",
    "EEEE",                          // It stops short.
    "EEEEEEEEEEEEEEEEEEE",           // It runs past the mouth.
    "EEENWSEEEEEEEEEEEEEEEE",        // It touches itself.
    "NEEESEEEEEEEEEEEEEEE",          // It runs along the west edge.
    "EENNNNNESSSSSEEEEEEEEEEEEEEE",  // It reaches the north edge.
  )

  expect River.follow(headings(letters)) is none
}

test "a loop holds land of the bank that it grew from" {
  river = river_along(oxbow)
  for name in ["F3", "H4", "G5", "G6", "A10"] { expect river.bank_of(field_named(name)) == :south }
  for name in ["F2", "F5", "H5", "E4", "R1"] { expect river.bank_of(field_named(name)) == :north }
}

test "each stretch has a field on each bank" {
  river = river_along(each(straight, bend, oxbow))
  for stretch in river.stretches() {
    expect river.flows_along(stretch)
    expect not river.flows_along(Stretch { from: stretch.to, to: stretch.from })
    for bank in Bank.all {
      expect river.bank_of(stretch.field_on(bank)) == bank
      expect river.runs_beside(stretch.field_on(bank))
    }
  }
}

test "a straight river runs beside two rows" {
  river = river_along(straight)
  for field in all_fields { expect river.runs_beside(field) == (field.row is 4 | 5) }
}

fn fields_that_changed_banks(before: River, after: River) -> List<Text> {
  all_fields.filter(field => before.bank_of(field) != after.bank_of(field)).map(field => "{field}")
}

test "the river creeps around a field with one, two or three wet sides" {
  var river = river_along(straight)
  expect river.break_through(field_named("C5")) == :creep
  expect river == river_along("EENESEEEEEEEEEEEEEEE")
  expect river.break_through(field_named("D5")) == :creep
  expect river == river_along("EENEESEEEEEEEEEEEEEE")
  expect river.break_through(field_named("C5")) == :creep
  expect river.break_through(field_named("D5")) == :creep
  expect river == river_along(straight)
}

test "breaching a neck leaves the loop on the other bank" {
  var river = river_along(oxbow)
  expect river.break_through(field_named("G5")) == :cutoff
  expect river == river_along(straight)
  expect fields_that_changed_banks(river_along(oxbow), river)
    == ["F3", "G3", "H3", "F4", "G4", "H4", "G5"]
}

test "a neck can be a field that the river comes back to at one corner" {
  var river = river_along("EEEEEENNNNEESWSESSEEEEEEEEEE")
  expect river.break_through(field_named("G4")) == :cutoff
  expect river == river_along("EEEEEENNEESSEEEEEEEEEE")
}

// Finds the north bank by spreading from the north rim without crossing the river.
fn north_bank(river: River) -> Set<Field> {
  stretches = river.stretches()
  var reached = Set.of([all_fields[0]]), waiting: List<Field> = [all_fields[0]]
  while waiting.pop() is some(field) {
    for heading in Heading.all {
      next = Field.at(field.column + heading.dx, field.row + heading.dy) else continue
      is_wet = stretches.any(stretch => {
        [field, next].all(side => side.has_corner(stretch.from) and side.has_corner(stretch.to))
      })

      if not is_wet and not reached.has(next) {
        reached.add(next)
        waiting.push(next)
      }
    }
  }

  reached
}

test "however the banks give way, creep moves one field and a cutoff moves a loop" (seed: u32) {
  var river = river_along(oxbow), rng = random.new(seed)
  for _ in 0..30 {
    stretch = rng.choice(river.stretches()) else panic("a river has stretches")
    field = stretch.field_on(if rng.chance(0.5) { :north } else { :south })
    if field.is_rim() { continue }
    before = river
    match river.break_through(field) {
      :creep => expect fields_that_changed_banks(before, river) == ["{field}"]
      :cutoff => {
        expect river.course.size < before.course.size
        expect not fields_that_changed_banks(before, river).is_empty()
      }
    }
  }

  north = north_bank(river)
  for field in all_fields { expect (river.bank_of(field) == :north) == north.has(field) }
}
