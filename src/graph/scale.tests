import ../game { Game, play }
import ../notation
import ../rules { Cloud }
import ./measures { all_ink, crossed, inked_points, overwritten, plots, writing }
import ./samples { StartingHeight, StartingUpdraft, drawn, each_game, plotted }

test "the total isn't crossed out by a ring or a snowflake" {
  (start, moves) = each(
    (Cloud([16, 18, 59], 19), "AA BB A BBBBB A BB B+C"),
    (Cloud([46, 27, 34, 42], 40), "CADADDDDCCCCCDBCCDDCBCAAACCBC A+B"),
  )

  svg = plotted(start, moves)
  on_marks = crossed(writing(svg), inked_points(svg, each("stall", "freeze")))
  expect on_marks.filter(text => text.starts_with("the total")) == []
}

fn expect_clear_totals(game: Game) {
  for strip in plots(drawn(game)) {
    totals = writing(strip).filter(line => line.text == "the total, {game.start().total}")
    [total] = totals else panic("each strip has its total once")
    dashes = inked_points(strip, "dashed")
    expect 0.0 < dashes[0].y - total.bottom < 10.0
    expect dashes[0].x < total.left and total.right < dashes[dashes.size - 1].x
    expect crossed(totals, all_ink(strip), reach: 1.0) == []
    expect overwritten(strip) == []
  }
}

test "the total is on clear paper just above its line, in any strip of any game" (
  heights: [StartingHeight; 4],
  updraft: StartingUpdraft,
  seed: Int,
) {
  expect_clear_totals(each_game(heights, updraft, seed))
}

test "the total is on clear paper, whichever turn a stone comes up to its line" {
  // A falls, and then freezes to B to make one stone that's nearly the whole total, and stalls.
  falls = each(0..=31)
  start = Cloud([2 << falls, (1 << 40) + 1], 0)
  expect_clear_totals(play(start, notation.parse("{"A".repeat(falls)} A+B")))
}
