// A breadth-first search for the shortest win. It knows no rules of its own: it tries moves by
// `Cloud.after`, as the player does. It ends because a fixed total allows only so many clouds.
part proofs/solver

import ./rules { Cloud, Move }

// The clouds that are first reached after some number of moves, each with a route to it.
type Layer = Map<Cloud, List<Move>>

// Returns a shortest winning route, or none if the cloud can't be won. Among equals it's the first
// in the order A, A+B, A+C, B, B+C, C, which hints promise. That's because moves are tried in that
// order, and a layer keeps its clouds in the order that they were found.
pub fn solve(start: Cloud) -> List<Move>? {
  claim if result is some(best) { start.is_won_by(best) }
  claim every route: List<Move> {
    if start.is_won_by(route) { result is some(best) and best.size <= route.size }
  }

  search(start, may_freeze: true)
}

pub fn can_win_without_freeze(start: Cloud) -> Bool {
  claim result == any route: List<Move> { start.is_won_by(route) and keeps_to(route, false) }

  search(start, may_freeze: false) is not none
}

pub spec fn keeps_to(route: [Move], may_freeze: Bool) -> Bool {
  may_freeze or every move in route { move is :step(_) }
}

fn search(start: Cloud, may_freeze: Bool) -> List<Move>? {
  claim if result is some(best) { start.is_won_by(best) and keeps_to(best, may_freeze) }
  claim every route: List<Move> {
    if start.is_won_by(route) and keeps_to(route, may_freeze) {
      result is some(best) and best.size <= route.size
    }
  }

  moves = moves_to_try(start.heights.size, may_freeze)
  var seen = Set<Cloud>(), layer = Map<Cloud, List<Move>>()
  seen.add(start)
  layer[start] = []
  spec var depth = 0
  while not layer.is_empty() {
    invariant is_layer_at(layer, start, depth, may_freeze)
    invariant every cloud in seen { layer.has(cloud) or is_explored(cloud, seen, moves) }

    // No route of this length or less has been missed, which is why the first win is a shortest.
    invariant reaches_all(seen, start, depth, may_freeze)
    invariant every route: List<Move> {
      if start.is_won_by(route) and keeps_to(route, may_freeze) { route.size >= depth }
    }

    for cloud, route in layer {
      if cloud.is_won() { return route }
    }

    spec before = seen
    layer = next_layer(layer, edit seen, moves)
    proof one_move_further(before, seen, start, depth, moves, may_freeze)
    spec depth += 1
  }

  prove every route: List<Move> {
    if keeps_to(route, may_freeze) { not start.is_won_by(route) }
  } by {
    never_leaves(seen, start, route, moves, may_freeze)
  }

  none
}

// Makes every move from every cloud of a layer, and keeps the clouds that haven't been seen.
fn next_layer(layer: Layer, edit seen: Set<Cloud>, moves: [Move]) -> Layer {
  claim every cloud: Cloud {
    seen.has(cloud) == ((old seen).has(cloud) or result.has(cloud))
  }

  claim every cloud, _ in layer { leads_into(cloud, seen, moves) }
  claim every next, route in result { extends(layer, moves, next, route) }

  var found = Map<Cloud, List<Move>>()
  for cloud, route in layer {
    invariant every known: Cloud {
      seen.has(known) == ((old seen).has(known) or found.has(known))
    }

    invariant every done, _ in layer { _rest.has(done) or leads_into(done, seen, moves) }
    invariant every next, longer in found { extends(layer, moves, next, longer) }

    spec before = seen
    for at, move in moves {
      invariant every known: Cloud {
        seen.has(known) == ((old seen).has(known) or found.has(known))
      }

      invariant every known in before { seen.has(known) }
      invariant leads_into(cloud, seen, moves[..at])
      invariant every next, longer in found { extends(layer, moves, next, longer) }

      next = cloud.after(move) else continue
      if seen.has(next) { continue }
      seen.add(next)
      found[next] = route + [move]
    }
  }

  found
}

fn moves_to_try(stones: Size, may_freeze: Bool) -> List<Move> {
  claim lists_every_move(result, stones, may_freeze)
  claim keeps_to(result, may_freeze)

  var moves = List<Move>()
  for one in 0..stones {
    moves.push(:step(one))
    if may_freeze {
      for other in 0..stones { moves.push(:freeze(one, other)) }
    }
  }

  moves
}
