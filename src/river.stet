// The river's course between the fields.
import ./grid { Corner, Field, height, width }

pub const source = Corner { x: 0, y: height / 2 }
pub const mouth = Corner { x: width, y: height / 2 }

pub type River { pub readonly course: List<Corner> }
  // The river is one connected course from source to mouth.
  claim @course.size >= 2 and @course[0] == source and @course[@course.size - 1] == mouth
  claim every at in 1..@course.size { are_neighbors(@course[at - 1], @course[at]) }
  // It never touches itself, and never leaves the valley.
  claim every later in 0..@course.size {
    every earlier in 0..later { @course[earlier] != @course[later] }
  }
  claim every at in 1..@course.size - 1 { @course[at].is_inland() }

spec fn are_neighbors(a: Corner, b: Corner) -> Bool { (a.x - b.x).abs() + (a.y - b.y).abs() == 1 }

// The north bank is the one that reaches the valley's north rim, whichever way a stretch runs.
pub type Bank = north | south

pub table Heading | dx: Int | dy: Int {
  north           | 0       | -1
  east            | 1       | 0
  south           | 0       | 1
  west            | -1      | 0
}

// One field's length of river, which flows from `from` to `to`.
pub data Stretch { from: Corner, to: Corner }

// Follows the headings from the source. Returns none unless they make a whole river.
pub fn River.follow(headings: [Heading]) -> River? {
  var course: List<Corner> = [source], here = source
  for heading in headings {
    if here != source and not here.is_inland() { return none }
    here = Corner { x: here.x + heading.dx, y: here.y + heading.dy }
    if course.has(here) { return none }
    course.push(here)
  }

  if here != mouth { return none }
  River { course }
}

// Lists the stretches from source to mouth.
pub fn River.stretches(self) -> List<Stretch> {
  List.filled_by(@course.size - 1, at => Stretch { from: @course[at], to: @course[at + 1] })
}

pub fn River.flows_along(self, stretch: Stretch) -> Bool {
  at = @course.find(stretch.from) else return false
  @course.get(at + 1) == stretch.to
}

// Returns the field beside the stretch on that bank.
pub fn Stretch.field_on(self, bank: Bank) -> Field {
  // Looking downstream, the north bank is on the left.
  is_above_or_west = (bank == :north) == (@to.x > @from.x or @to.y < @from.y)
  is_level = @from.y == @to.y
  column = min(@from.x, @to.x) - if is_above_or_west and not is_level { 1 } else { 0 }
  row = min(@from.y, @to.y) - if is_above_or_west and is_level { 1 } else { 0 }
  Field.at(column, row) else panic("a stretch of river has a field on each bank")
}

pub fn River.runs_beside(self, field: Field) -> Bool {
  @stretches().any(stretch => field.has_corner(stretch.from) and field.has_corner(stretch.to))
}

// A walk from the north rim changes banks each time that it crosses the river.
pub fn River.bank_of(self, field: Field) -> Bank {
  crossings = @stretches().count(stretch => {
    stretch.from.y == stretch.to.y
      and stretch.from.y <= field.row
      and min(stretch.from.x, stretch.to.x) == field.column
  })

  if crossings % 2 == 0 { :north } else { :south }
}
