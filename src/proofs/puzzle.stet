// Why no win begins with the freeze, once each pair of stones has been tried.
part of puzzle

spec fn is_dead_end(start: Cloud, move: Move) -> Bool {
  if start.after(move) is some(next) { not next.can_be_won() }
}

// Each pair is tried in just one order, since the other order freezes them alike.
proof fn opening_loses(start: Cloud, route: List<Move>) {
  require route.first() is some(:freeze(_, _))
  require every high in 0..start.heights.size {
    every low in 0..high { is_dead_end(start, :freeze(high, low)) }
  }

  claim not start.is_won_by(route)

  rules.first_move_then_rest(start, route)
  if route[0] is :freeze(one, other) and start.after(route[0]) is some(next) {
    prove is_dead_end(start, :freeze(max(one, other), min(one, other)))
  }
}
