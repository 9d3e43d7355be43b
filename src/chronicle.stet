// The record of a game: its seed, each season that has been played, and where they have led.
part proofs/retracing

import ./game { Game, Orders }
import ./report
import ./survey

pub type Chronicle {
  pub readonly seed: Int,
  pub readonly game: Game,
  pub readonly past: List<Season> = [],
}
  // The game is what the seasons' orders made of the seed's valley, and each order was allowed.
  claim @past.size == @game.seasons_played
  claim every at in 0..@past.size { @past[at].start.seasons_played == at }
  claim (if @past.is_empty() { @game } else { @past[0].start }) == survey.new_game(@seed)
  claim every at in 0..@past.size {
    @past[at].led_to(if at + 1 == @past.size { @game } else { @past[at + 1].start })
  }

// A season that has been played: the game as it began, its orders, and what was told of it.
pub data Season { start: Game, orders: Orders, story: List<Text> }

spec fn Season.led_to(self, next: Game) -> Bool {
  not @start.is_over()
    and @start.allows(:north, @orders.north)
    and @start.allows(:south, @orders.south)
    and @start.after(@orders) returns _
    and @start.after(@orders) == next
}

pub fn Chronicle.new(seed: Int) -> Chronicle { Chronicle { seed, game: survey.new_game(seed) } }

// Plays a season with both estates' orders, and returns what's told of it.
pub fn Chronicle.carry_out(edit self, orders: Orders) -> List<Text> {
  proved require not @game.is_over()
  proved require @game.allows(:north, orders.north) and @game.allows(:south, orders.south)

  start = @game
  shifts = @game.play_season(orders)
  story = report.season(start, orders, shifts, @game)
  @past.push(Season { start, orders, story })
  story
}

pub fn Chronicle.take_back(edit self) {
  proved require not @past.is_empty()

  last = @past.pop() else panic("a season has been played")
  @game = last.start
}

// Season 0 is the signing of the treaty.
pub fn Chronicle.game_after(self, number: Size) -> read Game {
  if number == @past.size { @game } else { @past[number].start }
}

pub fn Chronicle.orders(self) -> List<Orders> { @past.map(season => season.orders) }

// The answer to `history`.
pub fn Chronicle.history(self) -> List<Text> {
  if @past.is_empty() { return ["Nothing has happened yet."] }
  @past.flat_map(season => season.story)
}
