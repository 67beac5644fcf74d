// The record of a game, which is what a page draws. The player's and the solver's are made alike.
import ./rules { Cloud, Move, Refusal }

pub data Refused { move: Move, reason: Refusal }

// `clouds` has the start, and then the cloud after each move. A refused move ends the record.
pub type Game {
  pub readonly clouds: List<Cloud>,
  pub readonly moves: List<Move>,
  pub readonly refused: Refused?,
}
  claim @clouds.size == @moves.size + 1
  claim every turn, move in @moves { @clouds[turn].after(move) == @clouds[turn + 1] }
  claim @clouds[0].after_route(@moves) == @clouds[@moves.size]

  // From the first turn to the last, the heights and the updraft make the same total.
  claim every cloud in @clouds { cloud.heights.sum() + cloud.updraft == @clouds[0].total }

pub fn play(start: Cloud, moves: [Move]) -> Game {
  claim result.clouds[0] == start and result.moves.is_prefix_of(moves)
  claim start.after_route(result.moves) == result.end()

  // A winning route, such as the solver's, is played to its end.
  claim if start.is_won_by(moves) { result.moves == moves and result.end().is_won() }

  // Play stops early only at an illegal move, and gives a true reason.
  claim match result.refused {
    none => result.moves == moves
    some(refused) => result.moves.size < moves.size
      and refused.move == moves[result.moves.size]
      and not result.end().allows(refused.move)
      and result.end().bears_out(refused.move, refused.reason)
  }

  var clouds: List<Cloud> = [start]
  for turn, move in moves {
    invariant clouds.size == turn + 1 and clouds[0] == start
    invariant start.after_route(moves[..turn]) == clouds[turn]

    if clouds[turn].refusal(move) is some(reason) {
      proof refusal_spoils_route(start, moves, turn + 1)
      return Game { clouds, moves: moves[..turn], refused: Refused { move, reason } }
    }

    next = clouds[turn].after(move) else panic("a move that isn't refused can be made")
    clouds.push(next)
  }

  Game { clouds, moves, refused: none }
}

proof fn refusal_spoils_route(start: Cloud, route: [Move], count: Size) {
  require count <= route.size, start.after_route(route[..count]) is none
  claim start.after_route(route) is none

  if count < route.size { refusal_spoils_route(start, route[..route.size - 1], count) }
}

pub fn Game.start(self) -> read Cloud { @clouds[0] }

pub fn Game.end(self) -> read Cloud { @clouds[@moves.size] }

// Whether the game is won, and its start can't be won in fewer moves.
pub spec fn Game.is_shortest_win(self) -> Bool { @start().has_shortest_win(@moves) }

// A cloud is stalled while its freeze could still rescue it, and lost when no move is left.
pub type Outcome = won | aloft | stalled | lost

pub fn Game.outcome(self) -> Outcome {
  claim (result == :won) == @end().is_won()
  claim (result == :lost) == (not @end().is_won() and every move: Move { not @end().allows(move) })
  claim (result == :aloft) == any stone in 0..@end().heights.size { @end().allows(:step(stone)) }

  end = @end()
  if end.is_won() { return :won }
  if not end.is_stalled() { return :aloft }
  if can_freeze(end) { :stalled } else { :lost }
}

fn can_freeze(cloud: Cloud) -> Bool {
  claim result == any move: Move { move is :freeze(_, _) and cloud.allows(move) }

  for one in 0..cloud.heights.size {
    for other in 0..cloud.heights.size {
      if cloud.refusal(:freeze(one, other)) is none { return true }
    }
  }

  false
}
