import ./game { play }
import ./notation
import ./rules { Cloud }

// This storm is won by letting 10 fall to 5, and freezing that to 27.
fn judged(moves: Str) -> Verdict {
  start = Cloud([27, 10], 0)
  judge(play(start, notation.parse(moves)), play(start, notation.parse("B A+B AAAAA")))
}

test "a stall that the freeze can rescue is still winnable" {
  expect judged(each("", "B", "B A+B AAAA")) == :still_winnable
  expect judged("B A+B AAAAA") == :won(0)
}

test "a move that was refused is never the one that lost the game" {
  expect judged(each("A", "B B", "B A+B B")) == :still_winnable
  expect judged("A+B A") == :lost_at(1)
}
