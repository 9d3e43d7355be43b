import ./samples { field_named, oxbow, river_along, straight }

fn Deeds.give_way(edit self, edit river: River, name: Str, facing: Str) {
  field = field_named(name)
  @settle(Shift { movement: river.break_through(field), field, facing: field_named(facing) })
}

fn Deeds.stranded(self, river: River) -> List<Text> {
  all_fields.filter(field => @is_stranded(field, river)).map(field => "{field}")
}

test "creep moves the border with the river" {
  var river = river_along(straight), deeds = Deeds.along(river)
  expect deeds.held_by(:south) == 90
  deeds.give_way(edit river, "C5", facing: "C6")
  expect deeds.held_by(:south) == 91
  expect deeds == Deeds.along(river)
}

test "a cutoff leaves the border behind, and strands the loop" {
  var river = river_along(oxbow), deeds = Deeds.along(river)
  deeds.give_way(edit river, "G5", facing: "F5")
  expect deeds == Deeds.along(river_along(oxbow))
  expect deeds.stranded(river) == ["F3", "G3", "H3", "F4", "G4", "H4", "G5"]
}

test "where one estate holds both banks, creep changes no owner" {
  var river = river_along(oxbow), deeds = Deeds.along(river)
  deeds.give_way(edit river, "G5", facing: "F5")
  deeds.give_way(edit river, "G6", facing: "G5")
  expect deeds == Deeds.along(river_along(oxbow))
  expect deeds.stranded(river).has("G6")
}
