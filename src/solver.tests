// A second version of the game, from the spec's words, which tries every route up to some length.
// A frozen pair is replaced by one stone.
fn model_wins_within(heights: [Int], updraft: Int, may_freeze: Bool, moves_left: Int) -> Bool {
  if heights.all(height => height == 1) { return true }
  if moves_left == 0 { return false }
  for one, height in heights {
    if height == 1 { continue }
    var stepped = copy heights
    stepped[one] = if height % 2 == 0 { height / 2 } else { 3 * height + 1 }
    left = updraft + height - stepped[one]
    if left >= 0 and model_wins_within(stepped, left, may_freeze, moves_left - 1) { return true }

    for other in 0..one {
      if not may_freeze or heights[other] == 1 { continue }
      var frozen = copy heights
      frozen[other] += height
      _ = frozen.remove(one)
      if model_wins_within(frozen, updraft, false, moves_left - 1) { return true }
    }
  }

  false
}

test "the solver freezes 27 to 5" {
  expect solve(Cloud([27, 5], 0))
    == [:freeze(0, 1), :step(0), :step(0), :step(0), :step(0), :step(0)]
  expect not can_win_without_freeze(Cloud([27, 5], 0))
}

test "a cloud that's already won takes no moves, and a hopeless one has no route" {
  expect solve(Cloud([1, 1], 4))?.size == 0
  expect solve(Cloud([27], 9204)) is none
  expect solve(Cloud([27], 9205))?.size == 111
}

test "the solver agrees with trying every route" {
  heights: List<Size> = [each(1..8), each(2..8), each(1, 2, 3)]
  updraft = each(0, 4, 9)
  cloud = Cloud(heights, updraft)
  plain = heights.map(height => Int(height))

  // These clouds hold less than 34, so no game in them lasts 40 moves.
  expect can_win_without_freeze(cloud) == model_wins_within(plain, updraft, false, 40)
  if solve(cloud) is some(route) {
    expect model_wins_within(plain, updraft, true, route.size)
    expect not model_wins_within(plain, updraft, true, route.size - 1)
  } else {
    expect not model_wins_within(plain, updraft, true, 40)
  }
}

// The first win of just this length, trying A, A+B, A+C, A+D, B and so on at each move.
fn first_win(cloud: Cloud, length: Int) -> List<Move>? {
  if length == 0 {
    return if cloud.is_won() { List<Move>() } else { none }
  }

  for one in 0..cloud.heights.size {
    for other in one..cloud.heights.size {
      move = if one == other { Move.step(one) } else { Move.freeze(one, other) }
      next = cloud.after(move) else continue
      if first_win(next, length - 1) is some(rest) { return [move] + rest }
    }
  }

  none
}

test "among equally short wins, the solver takes the first" {
  cloud = Cloud([each(2..7), each(2..7), each(2, 3), each(1, 2, 4)], each(0, 9))
  route = solve(cloud) else return
  expect first_win(cloud, route.size) == route
}
