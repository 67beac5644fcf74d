// How moves are written: A steps stone A, and A+C freezes A and C together.
import ./rules { Move, Stone }

pub type ParseError = not_a_move(Char) | stray_plus

const letters = 26

pub fn letter(stone: Stone) -> Char {
  require stone < letters

  Char(u8(Int('A') + stone))
}

// Reads moves such as "aab a+c". Capitals, spaces and commas make no difference.
pub fn parse(text: Str) -> List<Move> {
  var moves = List<Move>(), freezing: Stone? = none
  for symbol in text.chars {
    if symbol.is_space() or symbol == ',' { continue }
    if symbol == '+' {
      if freezing is not none { fail ParseError.stray_plus }
      some(:step(first)) = moves.pop() else fail ParseError.stray_plus
      freezing = first
      continue
    }

    lower = symbol.lower_ascii()
    if lower is not 'a'..='z' { fail ParseError.not_a_move(symbol) }
    stone: Stone = Int(lower) - Int('a')
    moves.push(if freezing.take() is some(first) { :freeze(first, stone) } else { :step(stone) })
  }

  if freezing is not none { fail ParseError.stray_plus }
  moves
}

pub fn write_move(move: Move) -> Text {
  match move {
    :step(stone) => "{letter(stone)}"
    :freeze(one, other) => "{letter(one)}+{letter(other)}"
  }
}

// A freeze does the same in either order. The solver's has its earlier letter first.
pub fn in_letter_order(move: Move) -> Move {
  match move {
    :step(_) => move
    :freeze(one, other) => :freeze(min(one, other), max(one, other))
  }
}

// Writes a run of steps by one stone as one word, as in "AAA B A+C".
pub fn write(moves: [Move]) -> Text {
  var text = ""
  for turn, move in moves {
    if turn > 0 and not (move is :step(_) and move == moves[turn - 1]) { text.push(' ') }
    text.add(write_move(move))
  }

  text
}
