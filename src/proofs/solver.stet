// Why the search misses no route: it finishes each depth before it starts on the next.
part of solver

spec fn lists_every_move(moves: [Move], stones: Int, may_freeze: Bool) -> Bool {
  every one in 0..stones {
    moves.has(:step(one))
      and if may_freeze {
        every other in 0..stones { moves.has(:freeze(one, other)) }
      }
  }
}

// Every legal move from the cloud gives one that has been seen.
spec fn leads_into(cloud: Cloud, seen: Set<Cloud>, moves: [Move]) -> Bool {
  every move in moves {
    if cloud.after(move) is some(next) { seen.has(next) }
  }
}

spec fn is_explored(cloud: Cloud, seen: Set<Cloud>, moves: [Move]) -> Bool {
  not cloud.is_won() and leads_into(cloud, seen, moves)
}

// `longer` is one of the layer's routes with one more move, which leads to `next`.
spec fn extends(layer: Layer, moves: [Move], next: Cloud, longer: [Move]) -> Bool {
  any cloud, route in layer {
    any move in moves { cloud.after(move) == next and longer == route + [move] }
  }
}

spec fn is_layer_at(layer: Layer, start: Cloud, depth: Int, may_freeze: Bool) -> Bool {
  every cloud, route in layer {
    start.after_route(route) == cloud and route.size == depth and keeps_to(route, may_freeze)
  }
}

// Every route of up to `depth` moves ends at a cloud that has been seen.
spec fn reaches_all(seen: Set<Cloud>, start: Cloud, depth: Int, may_freeze: Bool) -> Bool {
  every route: List<Move> {
    if route.size <= depth
        and keeps_to(route, may_freeze)
        and start.after_route(route) is some(end) {
      seen.has(end)
    }
  }
}

proof fn last_move_is_tried(start: Cloud, route: [Move], moves: [Move], may_freeze: Bool) {
  require lists_every_move(moves, start.heights.size, may_freeze), keeps_to(route, may_freeze)
  require route.size > 0, start.after_route(route) is not none
  claim moves.has(route[route.size - 1]) and keeps_to(route[..route.size - 1], may_freeze)
  claim start.after_route(route[..route.size - 1]) is some(previous)
    and previous.after(route[route.size - 1]) == start.after_route(route)
}

proof fn one_move_further(
  before: Set<Cloud>,
  seen: Set<Cloud>,
  start: Cloud,
  depth: Int,
  moves: [Move],
  may_freeze: Bool,
) {
  require depth >= 0, lists_every_move(moves, start.heights.size, may_freeze)
  require reaches_all(before, start, depth, may_freeze)
  require every cloud in before { seen.has(cloud) and leads_into(cloud, seen, moves) }
  claim reaches_all(seen, start, depth + 1, may_freeze)

  prove every route: List<Move> {
    if route.size == depth + 1
        and keeps_to(route, may_freeze)
        and start.after_route(route) is some(end) {
      seen.has(end)
    }
  } by {
    last_move_is_tried(start, route, moves, may_freeze)
    shorter = route[..route.size - 1]
    prove start.after_route(shorter) is some(previous) and before.has(previous)
  }
}

// Once no move leads to a new cloud, no route does, however long it is.
proof fn never_leaves(
  seen: Set<Cloud>,
  start: Cloud,
  route: [Move],
  moves: [Move],
  may_freeze: Bool,
) {
  require lists_every_move(moves, start.heights.size, may_freeze), keeps_to(route, may_freeze)
  require seen.has(start), every cloud in seen { leads_into(cloud, seen, moves) }
  claim if start.after_route(route) is some(end) { seen.has(end) }

  if route.size > 0 and start.after_route(route) is not none {
    last_move_is_tried(start, route, moves, may_freeze)
    never_leaves(seen, start, route[..route.size - 1], moves, may_freeze)
  }
}
