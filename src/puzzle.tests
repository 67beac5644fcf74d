test "a cloud is a puzzle only if it can be won and needs its freeze" {
  expect Puzzle.of(Cloud([27, 5], 0)).solution.size == 6
  expect Puzzle.of(Cloud([8, 5], 4)) fails :needs_no_freeze  // This is won by steps alone.
  expect Puzzle.of(Cloud([3, 3], 0)) fails :cannot_be_won    // It can't pay to climb from 3 to 10.
}

test "a freeze that wins on the first move is too easy" {
  expect Puzzle.of(Cloud([27, 5], 0)).can_open_with_freeze()
  expect not Puzzle.of(Cloud([10, 27, 24], 8)).can_open_with_freeze()
}

test "a seed deals a few different stones, and a solution that lands them" {
  puzzle = deal(each(0, 1, 2, 3, 4, 5, 6, 7, -1, Int.min_value(), Int.max_value()))
  heights = puzzle.start.heights
  expect 3 <= heights.size <= 4 and Set.of(heights).size == heights.size
  expect heights.all(height => 3 <= height <= 60) and puzzle.start.updraft <= 20
  expect 12 <= puzzle.solution.size <= 30

  var cloud = copy puzzle.start
  for move in puzzle.solution { cloud = cloud.after(move) else panic("the move was refused") }
  expect cloud.is_won() and cloud.is_freeze_spent
}

test "a seed keeps its puzzle from one release to the next" {
  expect deal(2).start == Cloud([45, 13, 46], 14)
  expect deal(10).start == Cloud([26, 10, 6, 27], 5)
  expect deal(11).start == Cloud([8, 17, 28], 1)
}

test "another updraft keeps the stones, and is solved afresh" {
  (updraft, fewest) = each((0, 32), (18, 23), (40, 23))
  puzzle = deal(28).with_updraft(Updraft(updraft))
  expect puzzle.start == Cloud([20, 31, 40], updraft) and puzzle.solution.size == fewest
}

test "an updraft is refused just where the storm can't be won, or stops needing its freeze" {
  expect deal(30).with_updraft(8) fails :cannot_be_won
  expect deal(30).with_updraft(9).start.updraft == 9
  expect deal(11).with_updraft(6).start.updraft == 6
  expect deal(11).with_updraft(7) fails :needs_no_freeze
}

test "with a chosen updraft, a win may be short, have no climb and open with the freeze" {
  puzzle = Puzzle.of(Cloud([27, 5], 0)).with_updraft(40)
  expect not puzzle.has_climb() and puzzle.can_open_with_freeze() and puzzle.solution.size == 6
}
