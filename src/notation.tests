test "a plus joins the letters on either side of it" {
  moves: List<Move> = [:step(0), :step(0), :freeze(0, 2), :step(1)]
  expect parse(each("AA A+C B", "aaa+cb", "a, a, a + c, b")) == moves
  expect write(moves) == "AA A+C B"
  expect parse(" ").is_empty()
}

test "text that isn't moves is refused" {
  expect parse(each("+", "+a", "a+", "a++b", "aa++b", "a+b+c")) fails :stray_plus
  expect parse("a2") fails :not_a_move('2')
  expect parse("é") fails :not_a_move('é')
}

type Lettered = Int where 0 <= it < 26

test "moves read back as they were written" (pairs: List<(Lettered, Lettered?)>) {
  moves = pairs.map(((one, other)) => {
    if other is some(second) { Move.freeze(one, second) } else { Move.step(one) }
  })

  expect parse(write(moves)) == moves
}
