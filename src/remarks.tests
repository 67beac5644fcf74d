import ./fixtures { storm_11 }
import ./pen

test "the margin names the stone that would soar highest" {
  expect on_storm(Cloud([5, 27], 0)) == "Alone, B would soar to 9,232. The whole cloud holds 32."
  expect on_storm(Cloud([8, 17, 28], 1))
    .ends_with("The others will not spare enough for every climb.")
}

test "the solver's remark says how the player's game compares" {
  solved = storm_11("AAA CC B+C BBBBBBBBBB")
  for (moves, remark) in [
    ("", "There is no shorter way. I have looked."),
    ("AAA CC", "Your storm can still be won from where it stands."),
    ("A B+C AA", "Your move 2 is where it was lost."),
    ("CC AAA B+C BBBBBBBBBB", "Yours is as short as mine. Publish!"),
    ("AAA CCCCCC B+C BBBBBBBBBBBBB", "Yours took 7 moves more. The scenic route."),
  ] {
    expect on_solution(storm_11(moves), solved) == remark
  }
}

test "every aside can be written in the margin's glyphs" {
  for text in asides { expect pen.width(text, 15) > 0.0 }
}
