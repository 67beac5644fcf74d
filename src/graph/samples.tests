// Games for the tests to draw.
import random
import ../game { Game, play }
import ../graph
import ../notation
import ../rules { Cloud, Move, Stone }

pub fn drawn(game: Game) -> Text {
  var top = 0
  graph.draw(game, :pencil, edit top).into_text()
}

pub fn plotted(start: Cloud, moves: Str) -> Text { drawn(play(start, notation.parse(moves))) }

pub type StartingHeight = Int where 3 <= it <= 60
pub type StartingUpdraft = Int where 0 <= it <= 20

// A test that calls this runs with three stones and with four, for games of several lengths. Those
// of 15, 29 and 30 moves end at or beside a strip's far edge, and those of 70 go on past it.
pub fn each_game(heights: [StartingHeight], updraft: StartingUpdraft, seed: Int) -> Game {
  start = Cloud(heights[..each(3, 4)].map(height => height), updraft)
  random_game(start, each(0, 3, 15, 29, 30, 70), seed)
}

// Makes up to `length` random moves, seldom the freeze, and then tries one that may be refused.
fn random_game(start: Cloud, length: Int, seed: Int) -> Game {
  var rng = random.new(seed), moves = List<Move>(), cloud = copy start
  stones = start.heights.size
  for _ in 0..(8 * length) {
    stone: Stone = rng.below(stones)
    move = if rng.below(20) == 0 { Move.freeze(stone, rng.below(stones)) } else { Move.step(stone) }
    if moves.size < length and cloud.after(move) is some(next) {
      moves.push(move)
      cloud = next
    }
  }

  play(start, moves + [Move.step(rng.below(stones))])
}
