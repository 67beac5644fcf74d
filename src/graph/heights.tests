import ../rules { Cloud }
import ./measures { crossed, inked_points, overwritten, patches, swapped, writing }
import ./samples { plotted }

test "a height label is moved aside if it would rub out the one before" {
  // B climbs to 40, and the freeze then makes 36, whose label goes above it and to the left. The
  // moves after those keep the columns narrow.
  svg = plotted(Cloud([15, 13, 21], 54), "B A+C BBBBBBBB AAAAAA")
  [_letter, first, second, ..] = patches(svg) else panic("each move has a label")

  // A patch reaches two pixels past its number.
  expect (first.center.y - second.center.y).abs() < 10.0
  expect second.center.x - second.across >= first.center.x + first.across - 2.0
}

test "a height at a strip's last move isn't written over the scale" {
  expect overwritten(plotted(Cloud([28, 36, 57], 18), "ABAABABABABAAABAAAAAABAABBA B+C BB")) == []
}

test "a height isn't written over the total" {
  expect overwritten(plotted(Cloud([27, 24, 28], 17), "CBBCBCBBBBBBBCCCCCCCCCCCCACC A+C")) == []
}

test "heights read from left to right in the order of the moves" {
  expect swapped(plotted(Cloud([47, 44, 52], 15), "BBCCBCCCBCCBCBCCCBBBBAABBBBBB")) == []
}

test "a height isn't struck through by a zigzag" {
  svg = plotted(Cloud([27, 24, 28], 17), "CBBCB")
  expect crossed(writing(svg), inked_points(svg, "firm")) == []
}

test "a height isn't written on another stone's dot" {
  svg = plotted(Cloud([10, 26], 0), "B")
  expect crossed(writing(svg), inked_points(svg, "firm")) == []
}
