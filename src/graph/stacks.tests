import ./measures { Written, axis_x, crossed, ground, inked_points, leaders, level, plots, writing }
import ./samples { StartingHeight, StartingUpdraft, drawn, each_game, plotted }

test "where a game ends, each aloft stone has its letter by its dot" {
  // A has landed. After five moves, B's dot at 17 and C's at 7 are 147 and 101 pixels up.
  svg = plotted(Cloud([8, 17, 28], 1), "AAA CC")
  letters = writing(svg)
    .filter(line => line.text.size == 1 and line.text[0].is_letter() and line.bottom < ground(svg))
  expect letters.map(line => (line.text, line.left.round(), ground(svg) - line.bottom))
    == [("C", 498.0, 97.0), ("B", 498.0, 143.0)]
}

test "crowded letters are spread evenly about their dots" {
  expect spread([100, 100, 100, 40], 14) == [114, 100, 86, 40]
  expect spread([100, 96], 14) == [105, 91]
  expect spread([], 14) == []
}

// Each leader is given by its label, and by the x and the height of the dot that it leads to.
fn expect_leaders(svg: Str, expected: [(Str, F64, Int)]) {
  expect leaders(svg).map(((label, to)) => "{label.text} to {to.x} {to.y}")
    == expected.map(((text, x, height)) => "{text} to {x} {level(svg, height)}")
}

test "a name or a letter that's beside another stone's dot is joined to its own" {
  expect_leaders(plotted(Cloud([54, 42, 43], 8), "A B C"), [("C 43", axis_x, 43)])
  expect_leaders(plotted(Cloud([42, 36, 32, 55], 11), "A D"), [
    ("B 36", axis_x, 36),
    ("A 42", axis_x, 42),
  ])
  expect_leaders(plotted(Cloud([32, 15, 16, 40], 9), "D A"), [("C", 348.0, 16)])
}

// Checks the names or the letters of a strip, lowest first, against the cloud that they stand for.
fn expect_own_dots(strip: Str, labels: [Written], cloud: Cloud) {
  levels = cloud.heights.filter(height => height > 1).sorted().map(height => level(strip, height))
  expect labels.map(label => level(strip, cloud.heights[label.text[0] - 'A'])) == levels

  joined = leaders(strip)
  for index, label in labels {
    gaps = levels.map(y => (y - (label.top + label.bottom) / 2.0).abs())
    ends = joined.filter(((from, _)) => from == label).map(((_, to)) => to.y)
    expect ends == [] or ends == [levels[index]]
    if gaps.any(gap => gaps[index] - gap > 4.0) { expect ends.size == 1 }
    if gaps[index] <= 3.0 { expect ends == [] }
  }
}

test "no name or letter is left beside another stone's dot, in any strip of any game" (
  heights: [StartingHeight; 4],
  updraft: StartingUpdraft,
  seed: Int,
) {
  game = each_game(heights, updraft, seed)
  strips = plots(drawn(game))
  for index, strip in strips {
    labels = writing(strip).sorted_by(line => -line.bottom)
    expect_own_dots(strip, labels.filter(line => line.is_name()), game.clouds[30 * index])
    if index == strips.size - 1 and not game.moves.is_empty() {
      expect_own_dots(strip, labels.filter(line => line.text is "A" | "B" | "C" | "D"), game.end())
    }

    expect crossed(labels, inked_points(strip, "light")) == []
  }
}
