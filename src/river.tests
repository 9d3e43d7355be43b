import ./grid { all_fields }
import ./samples { bend, field_named, headings, oxbow, river_along, straight }

test "a course that isn't a whole river is refused" {
  letters = each(
    "",
    "EEEE",                          // It stops short.
    "EEEEEEEEEEEEEEEEEEE",           // It runs past the mouth.
    "EEENWSEEEEEEEEEEEEEEEE",        // It touches itself.
    "NEEESEEEEEEEEEEEEEEE",          // It runs along the west edge.
    "EENNNNNESSSSSEEEEEEEEEEEEEEE",  // It reaches the north edge.
  )

  expect River.follow(headings(letters)) is none
}

test "a loop holds land of the bank that it grew from" {
  river = river_along(oxbow)
  for name in ["F3", "H4", "G5", "G6", "A10"] { expect river.bank_of(field_named(name)) == :south }
  for name in ["F2", "F5", "H5", "E4", "R1"] { expect river.bank_of(field_named(name)) == :north }
}

test "each stretch has a field on each bank" {
  river = river_along(each(straight, bend, oxbow))
  for stretch in river.stretches() {
    expect river.flows_along(stretch)
    expect not river.flows_along(Stretch { from: stretch.to, to: stretch.from })
    for bank in Bank.all {
      expect river.bank_of(stretch.field_on(bank)) == bank
      expect river.runs_beside(stretch.field_on(bank))
    }
  }
}

test "a straight river runs beside two rows" {
  river = river_along(straight)
  for field in all_fields { expect river.runs_beside(field) == (field.row is 4 | 5) }
}
