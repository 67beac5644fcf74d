import ./game { play }
import ./graph/measures {
  Written, all_ink, axis_x, crossed, ground, inked_points, leaders, level, overwritten, patches,
  plots, rule_edge, strokes, swapped, writing,
}
import ./graph/samples { StartingHeight, StartingUpdraft, drawn, each_game, plotted }
import ./notation
import ./rules { Cloud }

test "the ground is on the first line of the paper that leaves two squares above the total" {
  (total, y) = each((18, 180.0), (54, 240.0), (112, 276.0), (147, 288.0), (176, 300.0))
  expect ground(plotted(Cloud([4, 5], total - 9), "")) == y
}

test "a fall, a climb and a freeze are drawn between the right heights" {
  // Each doubling is 36 pixels, so 2, 4, 5, 16 and 18 are at 36, 72, 84, 144 and 150.
  svg = plotted(Cloud([4, 5], 9), "A B A+B")
  expect strokes(svg) == [
    (0.0, 72.0, 1.0, 36.0),
    (1.0, 84.0, 2.0, 144.0),
    (2.0, 36.0, 3.0, 150.0),
    (2.0, 144.0, 3.0, 150.0),
  ]
  expect svg.count("pencil freeze") == 1 and svg.count("pencil dotted") == 2
}

test "a stone's line ends where it lands" {
  svg = plotted(Cloud([2, 8], 0), "A BBB")
  expect svg.count("pencil landing") == 2 and svg.count("pencil dotted") == 1
}

test "a long game goes on in further strips, with every move drawn once" {
  count = each(0, 30, 31, 111)
  svg = plotted(Cloud([27], 9205), "A".repeat(count))
  expect svg.count("<path class='pencil firm'") == count
  expect svg.count("aria-label='move'") == if count <= 30 { 1 } else if count == 31 { 2 } else { 4 }
}

test "columns are twice as wide in a graph of at most 15 moves, but not in a short last strip" {
  (count, last_x) = each((1, 300), (15, 972), (16, 636), (30, 972), (31, 276))
  dots = inked_points(plotted(Cloud([27], 9205), "A".repeat(count)), "firm")
  expect dots.last()?.x == F64(last_x)
}

test "each stall is circled, even one that the freeze rescues" {
  expect plotted(Cloud([27, 10], 0), "").count("pencil stall") == 0
  expect plotted(Cloud([27, 10], 0), "B").count("pencil stall") == 1
  expect plotted(Cloud([27, 10], 0), "B A+B AAAAA").count("pencil stall") == 1
  expect plotted(Cloud([27, 7], 0), "A+B A").count("pencil stall") == 2
}

test "a climb that the updraft can't pay for is circled, and other refusals aren't" {
  svg = plotted(Cloud([27, 10], 0), "A")
  expect svg.count("pencil stall") == 1 and svg.contains("aria-label='A needs 55'")
  expect plotted(Cloud([27, 10], 0), "C").count("pencil stall") == 0
}

test "an unpaid climb's caption names its stone, though a neighbor is as near" {
  expect plotted(Cloud([17, 37, 28], 5), "CA").contains("aria-label='A needs 35'")
  expect plotted(Cloud([58, 59, 52], 7), "C AA B").contains("aria-label='B needs 119'")
}

test "a stall where two strips meet is circled once" {
  // C lands in 30 moves, which gives the updraft too little to lift A or B.
  large = (1 << 30) + 1
  svg = plotted(Cloud([large, large, 1 << 30], 0), "{"C".repeat(30)} A+B")
  expect svg.count("aria-label='move'") == 2 and svg.count("pencil stall") == 1
}

test "the graph is labeled with each height reached, each numbered move and the updraft" {
  svg = plotted(Cloud([6, 5], 9), "A B A+B")
  penciled = writing(svg).filter(line => line.is_penciled).map(line => line.text)

  // The stones' names come first, then the letter where it ends, the heights, the stall at 19, and
  // the updraft, number and move of each turn.
  expect penciled.join(", ") == "B 5, A 6, A, 3, 16, 19, stalled, 9, 12, 1, A, 1, 2, B, 1, 3, A+B"
}

test "where a game ends, each aloft stone has its letter by its dot" {
  // A has landed. After five moves, B's dot at 17 and C's at 7 are 147 and 101 pixels up.
  svg = plotted(Cloud([8, 17, 28], 1), "AAA CC")
  letters = writing(svg)
    .filter(line => line.text.size == 1 and line.text[0].is_letter() and line.bottom < ground(svg))
  expect letters.map(line => (line.text, line.left.round(), ground(svg) - line.bottom))
    == [("C", 498.0, 97.0), ("B", 498.0, 143.0)]
}

test "a height label is moved aside if it would rub out the one before" {
  // B climbs to 40, and the freeze then makes 36, whose label goes above it and to the left. The
  // moves after those keep the columns narrow.
  svg = plotted(Cloud([15, 13, 21], 54), "B A+C BBBBBBBB AAAAAA")
  [_letter, first, second, ..] = patches(svg) else panic("each move has a label")

  // A patch reaches two pixels past its number.
  expect (first.center.y - second.center.y).abs() < 10.0
  expect second.center.x - second.across >= first.center.x + first.across - 2.0
}

test "a caption isn't written over the caption before it" {
  expect overwritten(plotted(Cloud([50, 17, 43], 4), "A A+C B")) == []
}

test "a caption at the far edge stays below its ring" {
  svg = plotted(Cloud([47, 44, 52], 15), "BBCCBCCCBCCBCBCCCBBBBAABBBBBB")
  caption = writing(svg).first_where(line => line.text == "stalled") else panic("it stalls")
  expect inked_points(svg, "stall").all(at => at.y < caption.top)
}

test "a caption isn't written over a height" {
  expect overwritten(plotted(Cloud([45, 40, 18], 4), "B A")) == []
}

test "a height at a strip's last move isn't written over the scale" {
  expect overwritten(plotted(Cloud([28, 36, 57], 18), "ABAABABABABAAABAAAAAABAABBA B+C BB")) == []
}

test "a height isn't written over the total" {
  expect overwritten(plotted(Cloud([27, 24, 28], 17), "CBBCBCBBBBBBBCCCCCCCCCCCCACC A+C")) == []
}

test "heights read from left to right in the order of the moves" {
  expect swapped(plotted(Cloud([47, 44, 52], 15), "BBCCBCCCBCCBCBCCCBBBBAABBBBBB")) == []
}

test "a height isn't struck through by a zigzag" {
  svg = plotted(Cloud([27, 24, 28], 17), "CBBCB")
  expect crossed(writing(svg), inked_points(svg, "firm")) == []
}

test "a height isn't written on another stone's dot" {
  svg = plotted(Cloud([10, 26], 0), "B")
  expect crossed(writing(svg), inked_points(svg, "firm")) == []
}

test "a stone's name isn't struck through by a ring" {
  svg = plotted(Cloud([8, 17, 28], 1), "B")
  expect crossed(writing(svg), inked_points(svg, "stall")) == []
}

test "names step back from a tall ring, as when the way home starts in a stall" {
  svg = plotted(Cloud([5, 17, 59], 2), "A+C")
  name = writing(svg).first_where(line => line.text == "B 17") else panic("each stone is named")
  expect inked_points(svg, "stall").all(at => name.right < at.x)
}

test "a name that steps back from a tall ring isn't on the margin's rule" {
  svg = plotted(Cloud([39, 21, 5], 10), "A+C")
  name = writing(svg).first_where(line => line.text == "A 39") else panic("each stone is named")
  expect name.left > rule_edge
}

test "a caption isn't written on a dotted or a dashed line" {
  kind = each("dotted", "dashed")
  for (start, moves) in [
    (Cloud([24, 49, 6], 17), "CC B"),
    (Cloud([29, 56, 57], 0), "BBBB C"),
    (Cloud([8, 37, 20], 40), "AAA B"),
    (Cloud([55, 24, 5], 12), "C A"),
  ] {
    svg = plotted(start, moves)
    on_lines = crossed(writing(svg), inked_points(svg, kind))
    expect on_lines.filter(text => text.contains("needs")) == []
  }
}

test "a caption stays by its ring, even in a crowd at the far edge" {
  (start, moves) = each(
    (Cloud([46, 40, 29, 17], 4), "BB AA B A DDD BB DD B D B DD B DDD CC D C AA CC A"),
    (Cloud([14, 36, 31], 40), "A B AAA BBBBB AA B AA BBBBB CC AAA A+C BBB A"),
    (Cloud([60, 29, 50], 18), "A C A BB AAA BB A BB AAA"),
  )

  svg = plotted(start, moves)
  caption = writing(svg).first_where(line => line.is_caption()) else panic("a climb is refused")
  expect inked_points(svg, "stall").any(at => caption.is_within(24.0, at))
}

test "the total isn't crossed out by a ring or a snowflake" {
  (start, moves) = each(
    (Cloud([16, 18, 59], 19), "AA BB A BBBBB A BB B+C"),
    (Cloud([46, 27, 34, 42], 40), "CADADDDDCCCCCDBCCDDCBCAAACCBC A+B"),
  )

  svg = plotted(start, moves)
  on_marks = crossed(writing(svg), inked_points(svg, each("stall", "freeze")))
  expect on_marks.filter(text => text.starts_with("the total")) == []
}

// Each leader is given by its label, and by the x and the height of the dot that it leads to.
fn expect_leaders(svg: Str, expected: [(Str, F64, Int)]) {
  expect leaders(svg).map(((label, to)) => "{label.text} to {to.x} {to.y}")
    == expected.map(((text, x, height)) => "{text} to {x} {level(svg, height)}")
}

test "a name or a letter that's beside another stone's dot is joined to its own" {
  expect_leaders(plotted(Cloud([54, 42, 43], 8), "A B C"), [("C 43", axis_x, 43)])
  expect_leaders(plotted(Cloud([42, 36, 32, 55], 11), "A D"), [
    ("B 36", axis_x, 36),
    ("A 42", axis_x, 42),
  ])
  expect_leaders(plotted(Cloud([32, 15, 16, 40], 9), "D A"), [("C", 348.0, 16)])
}

test "no writing is written over, struck through by a zigzag or out of order, in any game" (
  heights: [StartingHeight; 4],
  updraft: StartingUpdraft,
  seed: Int,
) {
  svg = drawn(each_game(heights, updraft, seed))
  expect overwritten(svg) == []
  expect crossed(writing(svg), inked_points(svg, "firm")) == []
  expect swapped(svg) == []
}

test "every caption and name is on clear paper, in any game" (
  heights: [StartingHeight; 4],
  updraft: StartingUpdraft,
  seed: Int,
) {
  svg = drawn(each_game(heights, updraft, seed))
  labels = writing(svg).filter(line => line.is_caption() or line.is_name())
  expect crossed(labels, all_ink(svg), reach: 1.0) == []
}

fn expect_clear_totals(game: Game) {
  for strip in plots(drawn(game)) {
    totals = writing(strip).filter(line => line.text == "the total, {game.start().total}")
    [total] = totals else panic("each strip has its total once")
    dashes = inked_points(strip, "dashed")
    expect 0.0 < dashes[0].y - total.bottom < 10.0
    expect dashes[0].x < total.left and total.right < dashes[dashes.size - 1].x
    expect crossed(totals, all_ink(strip), reach: 1.0) == []
    expect overwritten(strip) == []
  }
}

test "the total is on clear paper just above its line, in any strip of any game" (
  heights: [StartingHeight; 4],
  updraft: StartingUpdraft,
  seed: Int,
) {
  expect_clear_totals(each_game(heights, updraft, seed))
}

test "the total is on clear paper, whichever turn a stone comes up to its line" {
  // A falls, and then freezes to B to make one stone that's nearly the whole total, and stalls.
  falls = each(0..=31)
  start = Cloud([2 << falls, (1 << 40) + 1], 0)
  expect_clear_totals(play(start, notation.parse("{"A".repeat(falls)} A+B")))
}

// A later strip or a way home can begin with a stone at any height up to the total, which is less
// than 280.
type ReachedHeight = Int where 3 <= it < 280

test "names are between the margin's rule and the ring, in any stall where a graph starts" (
  heights: [ReachedHeight; 4],
) {
  // With no updraft, odd stones are stalled.
  start = Cloud(heights[..each(2, 3, 4)].map(height => height | 1), 0)
  svg = plotted(start, each("", "A+B"))
  names = writing(plots(svg)[0]).filter(line => line.is_name())
  ring = inked_points(svg, "stall")
  expect names.size == start.heights.size and not ring.is_empty()
  for name in names {
    expect name.left > rule_edge and ring.all(at => name.right < at.x)
  }

  expect crossed(names, all_ink(svg), reach: 1.0) == []

  // The ring still goes around each stone, so it has points in all four quarters about its dot.
  for height in start.heights {
    y = level(svg, height)
    quarters = ring.map(at => (at.x < axis_x, at.y < y))
    expect Set.of(quarters).size == 4
  }
}

// Checks the names or the letters of a strip, lowest first, against the cloud that they stand for.
fn expect_own_dots(strip: Str, labels: [Written], cloud: Cloud) {
  levels = cloud.heights.filter(height => height > 1).sorted().map(height => level(strip, height))
  expect labels.map(label => level(strip, cloud.heights[label.text[0] - 'A'])) == levels

  joined = leaders(strip)
  for index, label in labels {
    gaps = levels.map(y => (y - (label.top + label.bottom) / 2.0).abs())
    ends = joined.filter(((from, _)) => from == label).map(((_, to)) => to.y)
    expect ends == [] or ends == [levels[index]]
    if gaps.any(gap => gaps[index] - gap > 4.0) { expect ends.size == 1 }
    if gaps[index] <= 3.0 { expect ends == [] }
  }
}

test "no name or letter is left beside another stone's dot, in any strip of any game" (
  heights: [StartingHeight; 4],
  updraft: StartingUpdraft,
  seed: Int,
) {
  game = each_game(heights, updraft, seed)
  strips = plots(drawn(game))
  for index, strip in strips {
    labels = writing(strip).sorted_by(line => -line.bottom)
    expect_own_dots(strip, labels.filter(line => line.is_name()), game.clouds[30 * index])
    if index == strips.size - 1 and not game.moves.is_empty() {
      expect_own_dots(strip, labels.filter(line => line.text is "A" | "B" | "C" | "D"), game.end())
    }

    expect crossed(labels, inked_points(strip, "light")) == []
  }
}

test "a caption asks for just the climb that was refused, by its stone and its cost, in any game" (
  heights: [StartingHeight; 4],
  updraft: StartingUpdraft,
  seed: Int,
) {
  game = each_game(heights, updraft, seed)
  var expected = List<Text>()
  end = game.end()
  if game.refused?.move is some(:step(stone)) and end.is_aloft(stone) and not end.is_stalled() {
    height = end.heights[stone]
    expected.push("{Char("ABCD"[stone])} needs {3 * height + 1 - height}")
  }

  captions = writing(drawn(game)).filter(line => line.is_caption()).map(line => line.text)
  expect captions.filter(text => text != "stalled") == expected
}
