// The river's course between the fields, and the two ways in which it can move.
import ./grid { Corner, Field, height, width }

pub const source = Corner { x: 0, y: height / 2 }
pub const mouth = Corner { x: width, y: height / 2 }

pub type River { pub readonly course: List<Corner> }
  // The river is one connected course from source to mouth.
  claim @course.size >= 2 and @course[0] == source and @course[@course.size - 1] == mouth
  claim every at in 1..@course.size { are_neighbors(@course[at - 1], @course[at]) }
  // It never touches itself, and never leaves the valley.
  claim every later in 0..@course.size {
    every earlier in 0..later { @course[earlier] != @course[later] }
  }
  claim every at in 1..@course.size - 1 { @course[at].is_inland() }

spec fn are_neighbors(a: Corner, b: Corner) -> Bool { (a.x - b.x).abs() + (a.y - b.y).abs() == 1 }

// The north bank is the one that reaches the valley's north rim, whichever way a stretch runs.
pub type Bank = north | south

pub fn Bank.opposite(self) -> Bank {
  if self == :north { :south } else { :north }
}

pub table Heading | dx: Int | dy: Int {
  north           | 0       | -1
  east            | 1       | 0
  south           | 0       | 1
  west            | -1      | 0
}

// One field's length of river, which flows from `from` to `to`.
pub data Stretch { from: Corner, to: Corner }

// Whether the stretch is one field long, and has a field on each side.
pub spec fn Stretch.is_in_valley(self) -> Bool {
  are_neighbors(@from, @to) and (@from.is_inland() or @to.is_inland())
}

// Follows the headings from the source. Returns none unless they make a whole river.
pub fn River.follow(headings: [Heading]) -> River? {
  var course: List<Corner> = [source], here = source
  for heading in headings {
    if here != source and not here.is_inland() { return none }
    here = Corner { x: here.x + heading.dx, y: here.y + heading.dy }
    if course.has(here) { return none }
    course.push(here)
  }

  if here != mouth { return none }
  River { course }
}

// Lists the stretches from source to mouth.
pub fn River.stretches(self) -> List<Stretch> {
  claim never panics
  claim every stretch in result { stretch.is_in_valley() }

  List.filled_by(@course.size - 1, at => Stretch { from: @course[at], to: @course[at + 1] })
}

pub fn River.flows_along(self, stretch: Stretch) -> Bool {
  at = @course.find(stretch.from) else return false
  @course.get(at + 1) == stretch.to
}

pub spec fn River.is_upstream(self, corner: Corner, other: Corner) -> Bool {
  @course.find(corner) is some(at) and @course.find(other) is some(other_at) and at < other_at
}

// Returns 1 where the course turns right, which swings the water at the north bank, and -1 where it
// turns left. It's straight at each end, and beyond them.
pub fn River.turn(self, at: Int) -> Int {
  claim never panics
  claim -1 <= result <= 1

  if at < 1 or at > @course.size - 2 { return 0 }
  (before, here, after) = (@course[at - 1], @course[at], @course[at + 1])
  (here.x - before.x) * (after.y - here.y) - (here.y - before.y) * (after.x - here.x)
}

// Returns the field beside the stretch on that bank.
pub fn Stretch.field_on(self, bank: Bank) -> Field {
  proved require @is_in_valley()
  claim never panics

  // Looking downstream, the north bank is on the left.
  is_above_or_west = (bank == :north) == (@to.x > @from.x or @to.y < @from.y)
  is_level = @from.y == @to.y
  column = min(@from.x, @to.x) - if is_above_or_west and not is_level { 1 } else { 0 }
  row = min(@from.y, @to.y) - if is_above_or_west and is_level { 1 } else { 0 }
  Field.at(column, row) else panic("a stretch of river has a field on each bank")
}

pub fn River.runs_beside(self, field: Field) -> Bool {
  claim result == any at in 1..@course.size {
    field.has_corner(@course[at - 1]) and field.has_corner(@course[at])
  }

  @stretches().any(stretch => field.has_corner(stretch.from) and field.has_corner(stretch.to))
}

// A walk from the north rim changes banks each time that it crosses the river.
pub fn River.bank_of(self, field: Field) -> Bank {
  crossings = @stretches().count(stretch => {
    stretch.from.y == stretch.to.y
      and stretch.from.y <= field.row
      and min(stretch.from.x, stretch.to.x) == field.column
  })

  if crossings % 2 == 0 { :north } else { :south }
}

pub fn River.has_neck_at(self, field: Field) -> Bool {
  claim never panics

  // A field is a neck if the river leaves it and comes back, even to one corner.
  claim result == any away in 0..@course.size {
    not field.has_corner(@course[away])
      and (any before in 0..away { field.has_corner(@course[before]) })
      and (any after in away + 1..@course.size { field.has_corner(@course[after]) })
  }

  first = @course.find_where(corner => field.has_corner(corner)) else return false
  last = @course.find_last_where(corner => field.has_corner(corner)) else return false
  strays_from(field, @course[first..last])
}

fn strays_from(field: Field, corners: [Corner]) -> Bool {
  corners.any(corner => not field.has_corner(corner))
}

pub type Movement = creep | cutoff

// Moves the river when a field on its bank gives way. If the river touches the field in one place,
// it creeps around to the field's other side. If it touches it in two, the field is the neck of a
// loop, and the river leaves the loop.
pub fn River.break_through(edit self, field: Field) -> Movement {
  require not field.is_rim()
  require @runs_beside(field)
  claim never panics

  claim (result == :cutoff) == (old self).has_neck_at(field)

  // Creep leaves the rest of the river where it was. Anything more is a cutoff.
  claim (result == :creep)
    == every corner in old @course { field.has_corner(corner) or @course.has(corner) }

  // A cutoff only takes corners out of the course, and creep never leaves it as it was.
  claim if result == :cutoff {
    every corner in @course { (old @course).has(corner) }
  }

  claim @course != old @course

  // Either way, the new channel runs along this field.
  claim every corner in @course { field.has_corner(corner) or (old @course).has(corner) }

  first = @course.find_where(corner => field.has_corner(corner)) else panic("it's on the bank")
  last = @course.find_last_where(corner => field.has_corner(corner)) else panic("it's on the bank")
  is_neck = strays_from(field, @course[first..last])
  channel = if is_neck { @shortcut(first, last) } else { @detour(field, first, last) }
  @reroute(first, last, channel)
  if is_neck { :cutoff } else { :creep }
}

// The river that a move leaves, for claims, which can't call break_through.
pub fn River.after_breaking(self, field: Field) -> River {
  require not field.is_rim() and @runs_beside(field)

  var river = self
  _ = river.break_through(field)
  river
}

// Returns the corners on the way from first to last around the field's dry sides.
fn River.detour(self, field: Field, first: Size, last: Size) -> List<Corner> {
  from = @course[first]
  to = @course[last]
  if are_opposite(from, to) { return [field.corner_opposite(@course[first + 1])] }
  if last == first + 1 {
    return [field.corner_opposite(to), field.corner_opposite(from)]
  }

  []
}

// Returns the corners on the shortest way from first to last. Of two ways, it takes the one that
// already has water in it.
fn River.shortcut(self, first: Size, last: Size) -> List<Corner> {
  from = @course[first]
  to = @course[last]
  if not are_opposite(from, to) { return [] }
  turning = Corner { x: from.x, y: to.y }
  [if @course.has(turning) { turning } else { Corner { x: to.x, y: from.y } }]
}

fn are_opposite(a: Corner, b: Corner) -> Bool { a.x != b.x and a.y != b.y }

// Replaces the corners between first and last with the channel.
fn River.reroute(edit self, first: Size, last: Size, channel: [Corner]) {
  proved require first < last < @course.size and channel.size <= 2
  proved require if channel.is_empty() {
    are_neighbors(@course[first], @course[last])
  } else {
    are_neighbors(@course[first], channel[0])
      and are_neighbors(channel[channel.size - 1], @course[last])
  }

  proved require if channel.size == 2 { are_neighbors(channel[0], channel[1]) }
  proved require every corner in channel { corner.is_inland() }
  proved require every corner in channel {
    every at in 0..@course.size {
      if at <= first or at >= last { @course[at] != corner }
    }
  }

  claim @course == (old @course)[..first + 1] + channel + (old @course)[last..]

  @course = @course[..first + 1] + channel + @course[last..]
}
