test "a field's name reads back, in either case" (field: Field) {
  expect Field.parse("{field}") == field
  expect Field.parse("{field}".lower_ascii()) == field
}

test "the names run from A1 to R10" {
  expect "{all_fields[0]}" == "A1"
  expect "{all_fields[field_count - 1]}" == "R10"
}

test "other names are refused" {
  name = each("", "A", "4", "A0", "A11", "S1", "4F", "F-1", "F+1", "é1", "F99999999999999999999")
  expect Field.parse(name) is none
}

test "each field has its own index" {
  for index, field in all_fields { expect field.index() == index }
}
