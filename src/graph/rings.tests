import ./measures { all_ink, axis_x, crossed, inked_points, level, plots, rule_edge, writing }
import ./samples { plotted }

test "each stall is circled, even one that the freeze rescues" {
  expect plotted(Cloud([27, 10], 0), "").count("pencil stall") == 0
  expect plotted(Cloud([27, 10], 0), "B").count("pencil stall") == 1
  expect plotted(Cloud([27, 10], 0), "B A+B AAAAA").count("pencil stall") == 1
  expect plotted(Cloud([27, 7], 0), "A+B A").count("pencil stall") == 2
}

test "a climb that the updraft can't pay for is circled, and other refusals aren't" {
  svg = plotted(Cloud([27, 10], 0), "A")
  expect svg.count("pencil stall") == 1 and svg.contains("aria-label='A needs 55'")
  expect plotted(Cloud([27, 10], 0), "C").count("pencil stall") == 0
}

test "a stall where two strips meet is circled once" {
  // C lands in 30 moves, which gives the updraft too little to lift A or B.
  large = (1 << 30) + 1
  svg = plotted(Cloud([large, large, 1 << 30], 0), "{"C".repeat(30)} A+B")
  expect svg.count("aria-label='move'") == 2 and svg.count("pencil stall") == 1
}

test "a stone's name isn't struck through by a ring" {
  svg = plotted(Cloud([8, 17, 28], 1), "B")
  expect crossed(writing(svg), inked_points(svg, "stall")) == []
}

test "names step back from a tall ring, as when the way home starts in a stall" {
  svg = plotted(Cloud([5, 17, 59], 2), "A+C")
  name = writing(svg).first_where(line => line.text == "B 17") else panic("each stone is named")
  expect inked_points(svg, "stall").all(at => name.right < at.x)
}

test "a name that steps back from a tall ring isn't on the margin's rule" {
  svg = plotted(Cloud([39, 21, 5], 10), "A+C")
  name = writing(svg).first_where(line => line.text == "A 39") else panic("each stone is named")
  expect name.left > rule_edge
}

// A later strip or a way home can begin with a stone at any height up to the total, which is less
// than 280.
type ReachedHeight = Int where 3 <= it < 280

test "names are between the margin's rule and the ring, in any stall where a graph starts" (
  heights: [ReachedHeight; 4],
) {
  // With no updraft, odd stones are stalled.
  start = Cloud(heights[..each(2, 3, 4)].map(height => height | 1), 0)
  svg = plotted(start, each("", "A+B"))
  names = writing(plots(svg)[0]).filter(line => line.is_name())
  ring = inked_points(svg, "stall")
  expect names.size == start.heights.size and not ring.is_empty()
  for name in names {
    expect name.left > rule_edge and ring.all(at => name.right < at.x)
  }

  expect crossed(names, all_ink(svg), reach: 1.0) == []

  // The ring still goes around each stone, so it has points in all four quarters about its dot.
  for height in start.heights {
    y = level(svg, height)
    quarters = ring.map(at => (at.x < axis_x, at.y < y))
    expect Set.of(quarters).size == 4
  }
}
