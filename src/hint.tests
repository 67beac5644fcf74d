import ./fixtures { storm_11 }
import ./game { play }
import ./notation

fn directions(played: Game, level: Level) -> Directions {
  :directions(given) = give(played, level) else panic("the game isn't won")
  given
}

test "a hint starts where the player stands, or else just before the move that lost" {
  (moves, kept, moves_left) =
    each(("", 0, 16), ("AAA CCCCCC", 9, 14), ("A B+C AA", 1, 15), ("B+C", 0, 16), ("A B", 1, 15))
  expect directions(storm_11(moves), 1)
    == Directions { kept, moves_left, next: none, freeze: none, way_home: none }
}

test "each level adds one thing" {
  level = Level(each(2..=4))
  given = directions(storm_11("AAA C"), level)
  freeze = Freeze.ahead(StoneAt { stone: 1, height: 17 }, StoneAt { stone: 2, height: 7 })
  expect given.next == :step(2)
  expect given.freeze == if level >= 3 { freeze } else { none }
  expect given.way_home?.moves == if level == 4 { notation.parse("C B+C BBBBBBBBBB") } else { none }
}

test "the freeze is spent only if that was before the hint's start" {
  expect directions(storm_11("AAA CC B+C"), 3).freeze == :spent
  expect directions(storm_11("A B+C"), 3).freeze is some(:ahead(_, _))
}

test "a won game gets only the length of the shortest win" {
  expect give(storm_11("AAA CCCCCC B+C BBBBBBBBBBBBB"), Level(each(1..=4))) == :won(16)
}

test "playing each hint's next move wins in as many moves as the first hint gave" {
  lost_or_not = storm_11(each("", "CC", "AAA CCCCCC", "CCC A+B", "AAA CC B+C B"))
  first = directions(lost_or_not, 4)
  var moves = copy lost_or_not.moves[..first.kept]
  for moves_left in reverse 1..=first.moves_left {
    given = directions(play(lost_or_not.start(), moves), 2)
    expect given.kept == moves.size and given.moves_left == moves_left
    moves.push(given.next else panic("level 2 has the next move"))
  }

  expect play(lost_or_not.start(), moves).end().is_won()
  expect first.way_home?.moves == moves[first.kept..]
}
