// Tests of a graph as a whole. Each layer's own tests are beside it, in graph/.
import ./graph/measures { all_ink, crossed, ground, inked_points, overwritten, swapped, writing }
import ./graph/samples { StartingHeight, StartingUpdraft, drawn, each_game, plotted }
import ./rules { Cloud }

test "the ground is on the first line of the paper that leaves two squares above the total" {
  (total, y) = each((18, 180.0), (54, 240.0), (112, 276.0), (147, 288.0), (176, 300.0))
  expect ground(plotted(Cloud([4, 5], total - 9), "")) == y
}

test "a long game goes on in further strips, with every move drawn once" {
  count = each(0, 30, 31, 111)
  svg = plotted(Cloud([27], 9205), "A".repeat(count))
  expect svg.count("<path class='pencil firm'") == count
  expect svg.count("aria-label='move'") == if count <= 30 { 1 } else if count == 31 { 2 } else { 4 }
}

test "columns are twice as wide in a graph of at most 15 moves, but not in a short last strip" {
  (count, last_x) = each((1, 300), (15, 972), (16, 636), (30, 972), (31, 276))
  dots = inked_points(plotted(Cloud([27], 9205), "A".repeat(count)), "firm")
  expect dots.last()?.x == F64(last_x)
}

test "the graph is labeled with each height reached, each numbered move and the updraft" {
  svg = plotted(Cloud([6, 5], 9), "A B A+B")
  penciled = writing(svg).filter(line => line.is_penciled).map(line => line.text)

  // The stones' names come first, then the letter where it ends, the heights, the stall at 19, and
  // the updraft, number and move of each turn.
  expect penciled.join(", ") == "B 5, A 6, A, 3, 16, 19, stalled, 9, 12, 1, A, 1, 2, B, 1, 3, A+B"
}

test "no writing is written over, struck through by a zigzag or out of order, in any game" (
  heights: [StartingHeight; 4],
  updraft: StartingUpdraft,
  seed: Int,
) {
  svg = drawn(each_game(heights, updraft, seed))
  expect overwritten(svg) == []
  expect crossed(writing(svg), inked_points(svg, "firm")) == []
  expect swapped(svg) == []
}

test "every caption and name is on clear paper, in any game" (
  heights: [StartingHeight; 4],
  updraft: StartingUpdraft,
  seed: Int,
) {
  svg = drawn(each_game(heights, updraft, seed))
  labels = writing(svg).filter(line => line.is_caption() or line.is_name())
  expect crossed(labels, all_ink(svg), reach: 1.0) == []
}
