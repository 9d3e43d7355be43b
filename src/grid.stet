// The valley is a grid of fields, with north at the top. The river runs along the lines between
// them, from corner to corner.

pub const width = 18
pub const height = 10
pub const field_count = width * height

pub type Column = Int where 0 <= it < width
pub type Row = Int where 0 <= it < height
pub type FieldIndex = Int where 0 <= it < field_count

pub data Field { column: Column, row: Row }

// A field's north-west corner has the same numbers as the field.
pub data Corner { x: Int, y: Int }

pub const all_fields: List<Field> =
  List.filled_by(field_count, index => Field { column: index % width, row: index / width })

// Returns none if that place is outside the valley.
pub fn Field.at(column: Int, row: Int) -> Field? {
  Field { column: try Column.of(column), row: try Row.of(row) }
}

// Reads a name such as F4, in either case.
pub fn Field.parse(name: Str) -> Field? {
  letter = try name.get(0)
  if not letter.is_letter() { return none }
  row_number = try name.bytes[1..].parse_digits(10)
  if row_number > height { return none }
  Field.at(Int(letter.lower_ascii()) - Int('a'), Int(row_number) - 1)
}

pub fn column_letter(column: Column) -> Char { Char(u8(Int('A') + column)) }

pub Field is Shown {
  fn text(self) -> Text { "{column_letter(@column)}{@row + 1}" }
}

pub fn Field.index(self) -> FieldIndex { @row * width + @column }

// The field that would be in this one's place if north and south were swapped.
pub fn Field.mirrored(self) -> Field { Field { ..self, row: height - 1 - @row } }

// The outermost fields are rock, which keeps the river inside the valley.
pub fn Field.is_rim(self) -> Bool {
  @column == 0 or @column == width - 1 or @row == 0 or @row == height - 1
}

pub fn Field.has_corner(self, corner: Corner) -> Bool {
  @column <= corner.x <= @column + 1 and @row <= corner.y <= @row + 1
}

pub fn Field.corner_opposite(self, corner: Corner) -> Corner {
  Corner { x: 2 * @column + 1 - corner.x, y: 2 * @row + 1 - corner.y }
}

// Whether the corner is clear of the valley's outer edge.
pub fn Corner.is_inland(self) -> Bool { 0 < @x < width and 0 < @y < height }
