// What the solver makes of the player's game. The margin states it as fact.
import ./game { Game }
import ./rules { Move }
import ./solver

// Moves are numbered from 1, so move N is the one that leads to `clouds[N]`.
pub type Verdict = lost_at(number: Int) | still_winnable | won(extra_moves: Int)

pub fn judge(played: Game, solved: Game) -> Verdict {
  proved require solved.start() == played.start() and solved.is_shortest_win()

  claim (result is :won(_)) == played.end().is_won()
  claim (result is :still_winnable) == (played.end().can_be_won() and not played.end().is_won())
  claim if result is :won(extra) {
    extra >= 0 and played.moves.size == solved.moves.size + extra
  }

  // The blame falls on a move that the player made. The game could be won just before it, and at
  // no turn since.
  claim if result is :lost_at(number) {
    1 <= number <= played.moves.size
      and played.clouds[number - 1].can_be_won()
      and every cloud in played.clouds[number..] { not cloud.can_be_won() }
  }

  if played.end().is_won() { return :won(played.moves.size - solved.moves.size) }
  turn = last_chance(played).turn
  if turn == played.moves.size { :still_winnable } else { :lost_at(turn + 1) }
}

// The last turn from which a game could be won, and a shortest win from there.
pub data Chance { turn: Size, route: List<Move> }

pub fn last_chance(played: Game) -> Chance {
  claim result.turn <= played.moves.size
  claim played.clouds[result.turn].has_shortest_win(result.route)
  claim every cloud in played.clouds[result.turn + 1..] { not cloud.can_be_won() }

  for turn, cloud in reverse played.clouds {
    if solver.solve(cloud) is some(route) { return Chance { turn, route } }
  }

  panic("the storm can be won from its start")
}
