test "a game records the cloud after every move" {
  game = play(Cloud([6, 5], 8), [:step(0), :step(1)])
  expect game.clouds == [Cloud([6, 5], 8), Cloud([3, 5], 11), Cloud([3, 16], 0)]
  expect game.refused is none and game.outcome() == :aloft
}

test "the first refused move ends the record" {
  game = play(Cloud([6, 5], 0), [:step(0), :step(1), :freeze(0, 1)])
  expect game.moves == [:step(0)]
  expect game.refused == Refused { move: :step(1), reason: :weak_updraft(1) }
}

test "a stalled cloud is lost unless a freeze is still possible" {
  expect play(Cloud([27, 5], 0), []).outcome() == :stalled
  expect play(Cloud([27, 2], 0), [:step(1)]).outcome() == :lost
  expect play(Cloud([27, 5, 2], 0), [:freeze(1, 2)]).outcome() == :lost
  expect play(Cloud([2, 2], 0), [:step(1), :step(0)]).outcome() == :won
}
