fn Cloud.moved(self, move: Move) -> Cloud { @after(move) else panic("the move was refused") }

test "an even stone falls to half, and gives the difference to the updraft" {
  expect Cloud([12, 7], 3).after(:step(0)) == Cloud([6, 7], 9)
}

test "an odd stone rises only if the updraft can pay for all of the climb" {
  expect Cloud([12, 7], 15).after(:step(1)) == Cloud([12, 22], 0)
  expect Cloud([12, 7], 14).after(:step(1)) is none
  expect Cloud([12, 7], 14).refusal(:step(1)) == :weak_updraft(1)
}

test "alone, 27 soars past nine thousand" {
  var cloud = Cloud([27], 9205), peak = 0
  while not cloud.is_won() {
    cloud = cloud.moved(:step(0))
    peak = max(peak, cloud.heights[0])
  }

  expect peak == 9232
}

test "frozen to a 5, 27 drops straight home" {
  var cloud = Cloud([27, 5], 0).moved(each(Move.freeze(0, 1), Move.freeze(1, 0)))
  for height in [32, 16, 8, 4, 2] {
    expect cloud.heights == [height, 0] and not cloud.is_won()
    cloud = cloud.moved(:step(0))
  }

  expect cloud.is_won() and cloud.updraft == 31
}

test "each illegal move is refused with its reason" {
  cloud = Cloud([6, 1, 9, 4], 50)
  expect cloud.refusal(:step(1)) == :landed(1)
  expect cloud.refusal(:step(4)) == :no_such_stone(4)
  expect cloud.refusal(:freeze(0, 1)) == :landed(1)
  expect cloud.refusal(:freeze(7, 0)) == :no_such_stone(7)
  expect cloud.refusal(:freeze(2, 2)) == :same_stone

  frozen = cloud.moved(:freeze(0, 2))
  expect frozen.refusal(:step(2)) == :frozen_away(2)
  expect frozen.refusal(:freeze(0, 3)) == :freeze_spent
}

test "a cloud stalls when stones are aloft and none can step" {
  expect Cloud([27, 5, 1], 10).is_stalled()
  expect not Cloud([27, 5, 1], 11).is_stalled()
  expect not Cloud([27, 4], 0).is_stalled()
  expect not Cloud([1, 1], 0).is_stalled()
}
