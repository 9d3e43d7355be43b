import ./game { Orders }
import ./grid { all_fields }
import ./random_games { finished_random_game, random_seasons }
import ./samples { bare_terrain, field_named, game_on, ground_at, order_to, oxbow }
import ./survey

// Returns the character of a drawn map that's this far east and south of the field's middle. A map
// has no spaces at the end of a line.
fn symbol_at(lines: [Text], field: Field, east: Int = 0, south: Int = 0) -> Char {
  lines[1 + 2 * field.row + south].char_list().get(5 + 4 * field.column + east) else ' '
}

// Returns the character for the field's gain or loss.
pub fn mark_on(lines: [Text], field: Field) -> Char { symbol_at(lines, field, east: 1) }

pub fn symbols_on(lines: [Text], field: Field) -> List<Char> {
  [-1, 0, 1].map(east => symbol_at(lines, field, east))
}

test "a cutoff leaves the old border on the map" {
  var terrain = bare_terrain(oxbow, :clay)
  ground_at(edit terrain, "C3") = Ground.new(:sand, is_wooded: true)
  ground_at(edit terrain, "C8") = Ground.new(:loam, is_wooded: true)
  var game = game_on(terrain)
  earlier = [game.deeds]
  _ = game.play_season(Orders { north: order_to(:dig, "L5"), south: order_to(:dig, "G5") })
  _ = game.play_season(Orders { north: order_to(:reinforce, "C5"), south: order_to(:dig, "P6") })
  _ = game.play_season(Orders { north: order_to(:dig, "P2") })

  lines = draw(game, Marks { viewer: :south, earlier, threatened: [field_named("L4")] })
  expect lines.join("\n") == """
         A   B   C   D   E   F   G   H   I   J   K   L   M   N   O   P   Q   R
     1   ^   ^   ^   ^   ^   ^   ^   ^   ^   ^   ^   ^   ^   ^   ^   ^   ^   ^

     2   ^   =   =   =   =   =   =   =   =   =   =   =   =   =   =   u   =   ^
                           ·╌╌╌·╌╌╌·╌╌╌·
     3   ^   =  ♣.   =   = ╎░=░░░=░░░=░╎ =   =   =   =   =   =   =   =   =   ^
                           ·░░░░░░░░░░░·
     4   ^   =   =   =   = ╎░=░░░=░░░=░╎ =   =   =   =!  =   =   =   =   =   ^
                           ·╌╌╌·░░░·╌╌╌·           ╔═══╗
     5   ^   =   #   =   =   = ╎░,░╎ =   =   =   = ║░,+║ =   =   =   =   =   ^
       ════════════════════════════════════════════╝░░░╚═══════════╗   ╔════════
     6 ░░^░░░=░░░=░░░=░░░=░░░=░░░=░░░=░░░=░░░=░░░=░░░=░░░=░░░=░░░=░║ ,-║░=░░░^░░
       ░░░░░░░░░░░░░░░░░░░░░░░░░░░░░░░░░░░░░░░░░░░░░░░░░░░░░░░░░░░░╚═══╝░░░░░░░░
     7 ░░^░░░=░░░=░░░=░░░=░░░=░░░=░░░=░░░=░░░=░░░=░░░=░░░=░░░=░░░=░░░=░░░=░░░^░░
       ░░░░░░░░░░░░░░░░░░░░░░░░░░░░░░░░░░░░░░░░░░░░░░░░░░░░░░░░░░░░░░░░░░░░░░░░░
     8 ░░^░░░=░░♣:░░░=░░░=░░░=░░░=░░░=░░░=░░░=░░░=░░░=░░░=░░░=░░░=░░░=░░░=░░░^░░
       ░░░░░░░░░░░░░░░░░░░░░░░░░░░░░░░░░░░░░░░░░░░░░░░░░░░░░░░░░░░░░░░░░░░░░░░░░
     9 ░░^░░░=░░░=░░░=░░░=░░░=░░░=░░░=░░░=░░░=░░░=░░░=░░░=░░░=░░░=░░░=░░░=░░░^░░
       ░░░░░░░░░░░░░░░░░░░░░░░░░░░░░░░░░░░░░░░░░░░░░░░░░░░░░░░░░░░░░░░░░░░░░░░░░
    10 ░░^░░░^░░░^░░░^░░░^░░░^░░░^░░░^░░░^░░░^░░░^░░░^░░░^░░░^░░░^░░░^░░░^░░░^░░
    """
}

test "the map marks each gain and loss, for either estate, and nothing else" {
  seed = each(0..10)
  viewer = each(Estate.all)
  for played in random_seasons(seed) {
    (earlier, game) = (played.before.deeds, played.after)
    lines = draw(game, Marks { viewer, earlier: [earlier], threatened: all_fields })
    for field in all_fields {
      expect mark_on(lines, field)
        == match (earlier.owner(field) == viewer, game.deeds.owner(field) == viewer) {
          (false, true) => '+'
          (true, false) => '-'
          else => '!'
        }
    }
  }
}

fn side_kind(symbol: Char) -> Str {
  match symbol {
    '═' | '║' => "river"
    '╌' | '╎' => "old border"
    else => "land"
  }
}

fn side_between(game: Game, a: Field, b: Field) -> Str {
  is_wet = game.terrain.river.stretches().any(stretch => {
    [a, b].all(field => field.has_corner(stretch.from) and field.has_corner(stretch.to))
  })

  if is_wet { return "river" }
  if game.deeds.owner(a) == game.deeds.owner(b) { "land" } else { "old border" }
}

test "the river, the border, the trees and the works can be read back from the map" {
  game = finished_random_game(each(0..20))
  lines = draw(game, Marks { viewer: :south, earlier: [] })
  for field in all_fields {
    ground = game.terrain.ground(field)
    expect (symbol_at(lines, field, east: -1) == '♣') == ground.is_wooded
    expect (symbol_at(lines, field) == '#') == (ground.earthwork == :wall)
    expect (symbol_at(lines, field) == 'u') == (ground.earthwork == :ditch)
    expect (symbol_at(lines, field, east: 1) == '░') == (game.deeds.owner(field) == :south)
    if Field.at(field.column + 1, field.row) is some(east) {
      expect side_kind(symbol_at(lines, field, east: 2)) == side_between(game, field, east)
    }

    if Field.at(field.column, field.row + 1) is some(south) {
      expect side_kind(symbol_at(lines, field, south: 1)) == side_between(game, field, south)
    }
  }
}

test "the key says whose gains and losses are marked" {
  expect key(:north).last() == "+ gained by North  - lost by North  ± both  ! about to give way"
}

test "color adds only color" {
  game = survey.new_game(1)
  marks = Marks { viewer: :south, earlier: [survey.new_game(2).deeds] }
  picture = draw(game, marks, :colored).join("\n")
  expect picture.contains("\u{1b}[1;7;32m+\u{1b}[0m")

  var uncolored = ""
  for at, piece in picture.split('\u{1b}').list() {
    uncolored.add(if at == 0 { piece } else { piece.cut('m').1 else panic("a code ends with m") })
  }

  expect uncolored == draw(game, marks).join("\n")
}
