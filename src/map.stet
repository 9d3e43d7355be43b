// Draws the valley. Each field is three characters wide, and the river and the border run in the
// gaps between fields.
import ./game { Game }
import ./grid { Corner, Field, column_letter, height, width }
import ./river { Heading, Stretch }
import ./terrain { Ground, Soil }
import ./treaty { Deeds, Estate }

pub type Style = plain | colored

// Gains and losses are the viewer's. `earlier` has the deeds from before each flood that the map
// covers, oldest first. A field that's `threatened` is about to give way.
pub data Marks { viewer: Estate, earlier: List<Deeds>, threatened: List<Field> = [] }

// A piece of a line. `land` is none for the river and the border.
data Tile { text: Text, land: Estate? = none }

table soil_symbol(soil: Soil) -> Char {
  :silt => ','
  :sand => '.'
  :loam => ':'
  :clay => '='
}

// The columns say whether the river leaves the corner to the north, east, south and west.
table river_symbol(north: Bool, east: Bool, south: Bool, west: Bool) -> Str {
  true | true | _    | _    => "╚"
  true | _    | _    | true => "╝"
  _    | true | true | _    => "╔"
  _    | _    | true | true => "╗"
  true | _    | _    | _    => "║"
  _    | _    | _    | _    => "═"
}

// The terminal's code for each symbol's color. Color is only an aid, so a plain map says as much.
table color_code(symbol: Char) -> Str? {
  '═' or '║' or '╔' or '╗' or '╚' or '╝' => "1;36"
  '╌' or '╎' or '·'                      => "35"
  '♣'                                    => "32"
  '+'                                    => "1;7;32"
  '-'                                    => "1;7;31"
  '±'                                    => "1;7"
  '!'                                    => "1;33"
  '#' or 'u'                             => "1"
  '░' or '^'                             => "2"
  _                                      => none
}

pub fn draw(game: Game, marks: Marks, style: Style = :plain) -> List<Text> {
  var letters = "  "
  for column in 0..width { letters.add("   {column_letter(column)}") }

  var lines: List<Text> = [letters]
  for y in 0..height {
    if y > 0 { lines.push(paint("", gap_tiles(game, y))) }
    lines.push(paint("{y + 1}", field_tiles(game, y, marks)))
  }

  if style == :colored { lines.map(line => colored(line)) } else { lines }
}

pub fn key(viewer: Estate) -> List<Text> {
  [
    "South is shaded.  ═ river  ╌ old border  ^ rock  ♣ trees  # wall  u ditch",
    "Soil, soft to hard: , silt  . sand  : loam  = clay",
    "+ gained by {viewer.title}  - lost by {viewer.title}  ± both  ! about to give way",
  ]
}

fn colored(line: Str) -> Text {
  var output = ""
  for symbol in line.chars {
    if color_code(symbol) is some(code) {
      output.add("\u{1b}[{code}m{symbol}\u{1b}[0m")
    } else {
      output.push_char(symbol)
    }
  }

  output
}

fn paint(label: Str, tiles: [Tile]) -> Text {
  var line = "{label.pad_start(2)} "
  for tile in tiles {
    line.add(if tile.land == :south { tile.text.replace(" ", "░") } else { tile.text })
  }

  line.trim_end()
}

// A row of fields, and the gaps between them.
fn field_tiles(game: Game, y: Int, marks: Marks) -> List<Tile> {
  var tiles = List<Tile>()
  for x in 0..=width {
    tiles.push(side_tile(game, Corner { x, y }, :south))
    if Field.at(x, y) is some(field) {
      [left, middle, right] = field_symbols(field, game, marks)
      tiles.push(Tile { text: "{left}{middle}{right}", land: game.deeds.owner(field) })
    }
  }

  tiles
}

// The gap above a row of fields.
fn gap_tiles(game: Game, y: Int) -> List<Tile> {
  var tiles = List<Tile>()
  for x in 0..=width {
    tiles.push(corner_tile(game, Corner { x, y }))
    if x < width { tiles.push(side_tile(game, Corner { x, y }, :east)) }
  }

  tiles
}

// A field's three characters, which show its trees, its ground and its marks.
fn field_symbols(field: Field, game: Game, marks: Marks) -> [Char; 3] {
  spec owner = game.deeds.owner(field)
  spec was_held = (marks.earlier.first() else game.deeds).owner(field) == marks.viewer
  spec is_held = owner == marks.viewer

  // A field has a mark of change exactly when it changed hands in one of the floods.
  claim (result[2] is '+' | '-' | '±') == any past in marks.earlier { past.owner(field) != owner }

  // The mark says what that came to.
  claim (result[2] == '+') == (is_held and not was_held)
  claim (result[2] == '-') == (was_held and not is_held)

  // Whatever else a field shows, it has a warning exactly when it's about to give way.
  claim result.has('!') == marks.threatened.has(field)

  ground = game.terrain.ground(field)
  middle = ground_symbol(field, ground)
  warning: Char = if marks.threatened.has(field) { '!' } else { ' ' }

  // A field that has changed hands is bare silt, so its warning can go where trees would.
  if change_mark(field, game.deeds, marks) is some(change) { return [warning, middle, change] }
  trees: Char = if ground.is_wooded and not field.is_rim() { '♣' } else { ' ' }
  [trees, middle, warning]
}

fn ground_symbol(field: Field, ground: Ground) -> Char {
  if field.is_rim() { return '^' }
  match ground.earthwork {
    some(:wall) => '#'
    some(:ditch) => 'u'
    none => soil_symbol(ground.soil)
  }
}

fn change_mark(field: Field, deeds: Deeds, marks: Marks) -> Char? {
  owner = deeds.owner(field)
  if marks.earlier.first() is some(first) and first.owner(field) != owner {
    return if owner == marks.viewer { '+' } else { '-' }
  }

  if marks.earlier.any(past => past.owner(field) != owner) { '±' } else { none }
}

// The side of a field that runs east or south from the corner.
fn side_tile(game: Game, corner: Corner, heading: Heading) -> Tile {
  is_level = heading == :east
  if has_water(game, corner, heading) {
    return Tile { text: if is_level { "═══" } else { "║" } }
  }

  Corner { x, y } = corner
  land = sole_owner(game.deeds, [(x, y), if is_level { (x, y - 1) } else { (x - 1, y) }])
  if land is none {
    return Tile { text: if is_level { "╌╌╌" } else { "╎" } }
  }

  Tile { text: if is_level { "   " } else { " " }, land }
}

fn corner_tile(game: Game, corner: Corner) -> Tile {
  if game.terrain.river.course.has(corner) {
    return Tile {
      text: river_symbol(
        north: has_water(game, corner, :north),
        east: has_water(game, corner, :east),
        south: has_water(game, corner, :south),
        west: has_water(game, corner, :west),
      ),
    }
  }

  Corner { x, y } = corner
  land = sole_owner(game.deeds, [(x - 1, y - 1), (x, y - 1), (x - 1, y), (x, y)])
  Tile { text: if land is none { "·" } else { " " }, land }
}

fn has_water(game: Game, corner: Corner, heading: Heading) -> Bool {
  next = Corner { x: corner.x + heading.dx, y: corner.y + heading.dy }
  game.terrain.river.flows_along(Stretch { from: corner, to: next })
    or game.terrain.river.flows_along(Stretch { from: next, to: corner })
}

// Returns the estate that owns all of these places that are in the valley, if one does.
fn sole_owner(deeds: Deeds, places: [(Int, Int)]) -> Estate? {
  fields = places.filter_map(((column, row)) => Field.at(column, row))
  Estate.all.first_where(estate => fields.all(field => deeds.owner(field) == estate))
}
