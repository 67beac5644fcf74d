import ./game { play }
import ./rules { Move }

// One of these is a stone that the storm doesn't have.
type Named = Int where 0 <= it <= 3

test "any game can be written up, whatever was refused" (seed: Int, tries: List<(Named, Named?)>) {
  // Keeps the legal moves and the last one, so that games are long and may end in a refusal.
  start = Cloud([8, 17, 28], 1)
  var moves = List<Move>()
  for index, (one, other) in tries {
    moves.push(if other is some(second) { :freeze(one, second) } else { :step(one) })
    if index < tries.size - 1 and play(start, moves).refused is not none { _ = moves.pop() }
  }

  played = play(start, moves)
  svg = draw(Notes { seed, dealt_updraft: 1, played, hinted: none, solved: none }).into_text()
  expect svg.contains("aria-label='Storm no. {seed}'") and not svg.contains("class='red")
  expect svg.contains("is refused") == (played.refused is not none)
}
