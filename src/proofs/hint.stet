// Why a hint's next move brings the win one move closer.
part of hint

// The rest of the route wins, and a shorter win from there would make a shorter one from the start.
proof fn first_move_gains_one(start: Cloud, best: [Move]) {
  require not start.is_won(), start.is_won_by(best), start.is_won_in(best.size)
  claim best.size > 0 and start.after(best[0]) is some(then) and then.is_won_in(best.size - 1)

  if start.after(best[0]) is some(then) {
    prove every route: List<Move> {
      if then.is_won_by(route) { route.size >= best.size - 1 }
    } by {
      longer = [best[0]] + route
      rules.first_move_then_rest(start, longer)
    }
  }
}

// A true hint for a game that can be won starts from its end, and has the right count.
proof fn counts_from_the_end(hint: Hint, played: Game, fewest: Int) {
  require hint.is_true_of(played), played.end().is_won_in(fewest)
  claim match hint {
    :won(_) => fewest == 0
    :directions(given) => given.kept == played.moves.size and given.moves_left == fewest >= 1
  }

  prove played.end().is_won_by(List<Move>()) == played.end().is_won()
}
