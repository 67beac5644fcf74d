import ../rules { Cloud }
import ./measures { strokes }
import ./samples { plotted }

test "a fall, a climb and a freeze are drawn between the right heights" {
  // Each doubling is 36 pixels, so 2, 4, 5, 16 and 18 are at 36, 72, 84, 144 and 150.
  svg = plotted(Cloud([4, 5], 9), "A B A+B")
  expect strokes(svg) == [
    (0.0, 72.0, 1.0, 36.0),
    (1.0, 84.0, 2.0, 144.0),
    (2.0, 36.0, 3.0, 150.0),
    (2.0, 144.0, 3.0, 150.0),
  ]
  expect svg.count("pencil freeze") == 1 and svg.count("pencil dotted") == 2
}

test "a stone's line ends where it lands" {
  svg = plotted(Cloud([2, 8], 0), "A BBB")
  expect svg.count("pencil landing") == 2 and svg.count("pencil dotted") == 1
}
