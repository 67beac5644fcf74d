import ../rules { Cloud }
import ./measures { crossed, inked_points, overwritten, writing }
import ./samples { StartingHeight, StartingUpdraft, drawn, each_game, plotted }

test "an unpaid climb's caption names its stone, though a neighbor is as near" {
  expect plotted(Cloud([17, 37, 28], 5), "CA").contains("aria-label='A needs 35'")
  expect plotted(Cloud([58, 59, 52], 7), "C AA B").contains("aria-label='B needs 119'")
}

test "a caption asks for just the climb that was refused, by its stone and its cost, in any game" (
  heights: [StartingHeight; 4],
  updraft: StartingUpdraft,
  seed: Int,
) {
  game = each_game(heights, updraft, seed)
  var expected = List<Text>()
  end = game.end()
  if game.refused?.move is some(:step(stone)) and end.is_aloft(stone) and not end.is_stalled() {
    height = end.heights[stone]
    expected.push("{Char("ABCD"[stone])} needs {3 * height + 1 - height}")
  }

  captions = writing(drawn(game)).filter(line => line.is_caption()).map(line => line.text)
  expect captions.filter(text => text != "stalled") == expected
}

test "a caption isn't written over the caption before it" {
  expect overwritten(plotted(Cloud([50, 17, 43], 4), "A A+C B")) == []
}

test "a caption isn't written over a height" {
  expect overwritten(plotted(Cloud([45, 40, 18], 4), "B A")) == []
}

test "a caption isn't written on a dotted or a dashed line" {
  kind = each("dotted", "dashed")
  for (start, moves) in [
    (Cloud([24, 49, 6], 17), "CC B"),
    (Cloud([29, 56, 57], 0), "BBBB C"),
    (Cloud([8, 37, 20], 40), "AAA B"),
    (Cloud([55, 24, 5], 12), "C A"),
  ] {
    svg = plotted(start, moves)
    on_lines = crossed(writing(svg), inked_points(svg, kind))
    expect on_lines.filter(text => text.contains("needs")) == []
  }
}

test "a caption at the far edge stays below its ring" {
  svg = plotted(Cloud([47, 44, 52], 15), "BBCCBCCCBCCBCBCCCBBBBAABBBBBB")
  caption = writing(svg).first_where(line => line.text == "stalled") else panic("it stalls")
  expect inked_points(svg, "stall").all(at => at.y < caption.top)
}

test "a caption stays by its ring, even in a crowd at the far edge" {
  (start, moves) = each(
    (Cloud([46, 40, 29, 17], 4), "BB AA B A DDD BB DD B D B DD B DDD CC D C AA CC A"),
    (Cloud([14, 36, 31], 40), "A B AAA BBBBB AA B AA BBBBB CC AAA A+C BBB A"),
    (Cloud([60, 29, 50], 18), "A C A BB AAA BB A BB AAA"),
  )

  svg = plotted(start, moves)
  caption = writing(svg).first_where(line => line.is_caption()) else panic("a climb is refused")
  expect inked_points(svg, "stall").any(at => caption.is_within(24.0, at))
}
