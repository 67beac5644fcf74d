import random
import ./game { play }
import ./graph/strip { axis, rise }
import ./notation
import ./pen { Point }
import ./rules { Cloud, Move, Stone }

fn drawn(game: Game) -> Text {
  var top = 0
  draw(game, :pencil, edit top).into_text()
}

fn plotted(start: Cloud, moves: Str) -> Text { drawn(play(start, notation.parse(moves))) }

// The two ends of every firm line, with x as a wide column and y as pixels above the ground.
fn strokes(svg: Str, ground: Int) -> List<(Int, Int, Int, Int)> {
  svg.lines().filter_map(line => {
    path = try line.strip_prefix("<path class='pencil firm' d='M")
    numbers = path.replace("Q", " ").replace("'/>", "").words().filter_map(word => word.to_int())
    [x, y, _, _, end_x, end_y] = numbers else return none
    ((x - 252) / 48, ground - y, (end_x - 252) / 48, ground - end_y)
  })
}

test "a fall, a climb and a freeze are drawn between the right heights" {
  // Each doubling is 36 pixels, so 2, 4, 5, 16 and 18 are at 36, 72, 84, 144 and 150.
  svg = plotted(Cloud([4, 5], 9), "A B A+B")
  expect strokes(svg, 180) == [(0, 72, 1, 36), (1, 84, 2, 144), (2, 36, 3, 150), (2, 144, 3, 150)]
  expect svg.count("pencil freeze") == 1 and svg.count("pencil dotted") == 2
}

test "a stone's line ends where it lands" {
  svg = plotted(Cloud([2, 8], 0), "A BBB")
  expect svg.count("pencil landing") == 2 and svg.count("pencil dotted") == 1
}

test "a long game goes on in further strips, with every move drawn once" {
  count = each(0, 30, 31, 111)
  svg = plotted(Cloud([27], 9205), "A".repeat(count))
  expect svg.count("<path class='pencil firm'") == count
  expect svg.count("aria-label='move'") == if count <= 30 { 1 } else if count == 31 { 2 } else { 4 }
}

test "columns are twice as wide in a graph of at most 15 moves, but not in a short last strip" {
  (count, last_x) = each((1, 300), (15, 972), (16, 636), (30, 972), (31, 276))
  dots = inked_points(plotted(Cloud([27], 9205), "A".repeat(count)), "firm")
  expect dots.last()?.0 == F64(last_x)
}

test "each stall is circled, even one that the freeze rescues" {
  expect plotted(Cloud([27, 10], 0), "").count("pencil stall") == 0
  expect plotted(Cloud([27, 10], 0), "B").count("pencil stall") == 1
  expect plotted(Cloud([27, 10], 0), "B A+B AAAAA").count("pencil stall") == 1
  expect plotted(Cloud([27, 7], 0), "A+B A").count("pencil stall") == 2
}

test "a climb that the updraft can't pay for is circled, and other refusals aren't" {
  svg = plotted(Cloud([27, 10], 0), "A")
  expect svg.count("pencil stall") == 1 and svg.contains("aria-label='A needs 55'")
  expect plotted(Cloud([27, 10], 0), "C").count("pencil stall") == 0
}

test "an unpaid climb's caption names its stone, though a neighbor is as near" {
  expect plotted(Cloud([17, 37, 28], 5), "CA").contains("aria-label='A needs 35'")
  expect plotted(Cloud([58, 59, 52], 7), "C AA B").contains("aria-label='B needs 119'")
}

test "a stall where two strips meet is circled once" {
  // C lands in 30 moves, which gives the updraft too little to lift A or B.
  large = (1 << 30) + 1
  svg = plotted(Cloud([large, large, 1 << 30], 0), "{"C".repeat(30)} A+B")
  expect svg.count("aria-label='move'") == 2 and svg.count("pencil stall") == 1
}

test "the graph is labeled with each height reached, each numbered move and the updraft" {
  svg = plotted(Cloud([6, 5], 9), "A B A+B")
  penciled = svg.lines().filter_map(line => {
    label = try line.strip_prefix("<g class='pencil hand' role='img' aria-label='")
    label.cut('\'').0
  })

  // The stones' names come first, then the letter where it ends, the heights, the stall at 19, and
  // the updraft, number and move of each turn.
  expect penciled.join(", ") == "B 5, A 6, A, 3, 16, 19, stalled, 9, 12, 1, A, 1, 2, B, 1, 3, A+B"
}

test "where a game ends, each aloft stone has its letter by its dot" {
  // A has landed. After five moves, B's dot at 17 and C's at 7 are 147 and 101 pixels up.
  letters = writing(plotted(Cloud([8, 17, 28], 1), "AAA CC"))
    .filter(line => line.text.size == 1 and line.text[0].is_letter() and line.bottom < 240.0)
  expect letters.map(line => (line.text, line.left.round(), 240.0 - line.bottom))
    == [("C", 498.0, 97.0), ("B", 498.0, 143.0)]
}

test "a height label is moved aside if it would rub out the one before" {
  // B climbs to 40, and the freeze then makes 36, whose label goes above it and to the left. The
  // moves after those keep the columns narrow.
  svg = plotted(Cloud([15, 13, 21], 54), "B A+C BBBBBBBB AAAAAA")
  patches = svg.lines().filter_map(line => {
    patch = try line.strip_prefix("<ellipse ")
    patch.split('\'').filter_map(word => word.to_int())
  })

  [_letter, [first_x, first_y, first_reach, _], [second_x, second_y, second_reach, _], ..] =
    patches else panic("each move has a label")

  // A patch reaches two pixels past its number.
  expect (first_y - second_y).abs() < 10
  expect second_x - second_reach >= first_x + first_reach - 2
}

// A line of writing, and the edges of its capitals and digits.
data Written { text: Text, left: F64, top: F64, right: F64, bottom: F64 }

fn writing(svg: Str) -> List<Written> {
  svg.lines().filter_map(line => {
    (text, rest) = (try line.cut_text("aria-label='").1).cut('\'')
    place = (try rest).cut('>').0.split_in(ascii_set("( )")).filter_map(word => word.to_float())
    [left, bottom, scale, _] = place else panic("writing has a place, a scale and a slant")
    right = left + scale * (pen.width(text, 20) - 3.0)
    Written { text, left, top: bottom - 15.0 * scale, right, bottom }
  })
}

// Names each pair of lines that are written one over the other.
fn overwritten(svg: Str) -> List<Text> {
  lines = writing(svg)
  var pairs = List<Text>()
  for index, one in lines {
    for other in lines[..index] {
      is_level = one.top < other.bottom and other.top < one.bottom
      if is_level and one.left < other.right and other.left < one.right {
        pairs.push("{one.text} over {other.text}")
      }
    }
  }

  pairs
}

test "a caption isn't written over the caption before it" {
  expect overwritten(plotted(Cloud([50, 17, 43], 4), "A A+C B")) == []
}

test "a caption at the far edge stays below its ring" {
  svg = plotted(Cloud([47, 44, 52], 15), "BBCCBCCCBCCBCBCCCBBBBAABBBBBB")
  caption = writing(svg).first_where(line => line.text == "stalled") else panic("it stalls")
  expect inked_points(svg, "stall").all(((_, y)) => y < caption.top)
}

test "a caption isn't written over a height" {
  expect overwritten(plotted(Cloud([45, 40, 18], 4), "B A")) == []
}

test "a height at a strip's last move isn't written over the scale" {
  expect overwritten(plotted(Cloud([28, 36, 57], 18), "ABAABABABABAAABAAAAAABAABBA B+C BB")) == []
}

test "a height isn't written over the total" {
  expect overwritten(plotted(Cloud([27, 24, 28], 17), "CBBCBCBBBBBBBCCCCCCCCCCCCACC A+C")) == []
}

// Names each height that begins or ends no further right than the one before it, in one strip.
fn swapped(svg: Str) -> List<Text> {
  svg.split_text("aria-label='updraft'").list().flat_map(strip => {
    // A height is the first writing after its patch.
    heights = strip.split_text("<ellipse ")
      .list()[1..]
      .map(patched => writing(patched)[0])
      .filter(label => label.text.to_int() is not none)
    var pairs = List<Text>()
    for index in 1..heights.size {
      (one, next) = (heights[index - 1], heights[index])
      if next.left <= one.left or next.right <= one.right {
        pairs.push("{next.text} before {one.text}")
      }
    }

    pairs
  })
}

test "heights read from left to right in the order of the moves" {
  expect swapped(plotted(Cloud([47, 44, 52], 15), "BBCCBCCCBCCBCBCCCBBBBAABBBBBB")) == []
}

// Points along the marks of one kind, such as "firm". A line's slight bow is left out, and a
// snowflake is taken as a square.
fn inked_points(svg: Str, kind: Str) -> List<(F64, F64)> {
  var points = List<(F64, F64)>()
  for line in svg.lines() {
    some(shape) = line.cut_text(" {kind}' ").1 else continue
    match shape.split_in(ascii_set("'MLQ ()")).filter_map(word => word.to_float())[..] {
      [x, y] => for across in [-8.0, 0.0, 8.0] {
        for down in [-9.0, 0.0, 9.0] { points.push((x + across, y + down)) }
      }
      [x, y, _radius] => points.push((x, y))
      [x, y, _, _, end_x, end_y] => for step in 0..=50 {
        share = F64(step) / 50.0
        points.push((x + (end_x - x) * share, y + (end_y - y) * share))
      }
      outline => for pair in outline.chunks(2) { points.push((pair[0], pair[1])) }
    }
  }

  points
}

// The writing that marks of one kind run through.
fn crossed(svg: Str, kind: Str) -> List<Text> {
  points = inked_points(svg, kind)
  writing(svg)
    .filter(
      line => points.any(((x, y)) => line.left < x < line.right and line.top < y < line.bottom)
    )
    .map(line => line.text)
}

test "a height isn't struck through by a zigzag" {
  expect crossed(plotted(Cloud([27, 24, 28], 17), "CBBCB"), "firm") == []
}

test "a height isn't written on another stone's dot" {
  expect crossed(plotted(Cloud([10, 26], 0), "B"), "firm") == []
}

test "a stone's name isn't struck through by a ring" {
  expect crossed(plotted(Cloud([8, 17, 28], 1), "B"), "stall") == []
}

test "names step back from a tall ring, as when the way home starts in a stall" {
  svg = plotted(Cloud([5, 17, 59], 2), "A+C")
  name = writing(svg).first_where(line => line.text == "B 17") else panic("each stone is named")
  expect inked_points(svg, "stall").all(((x, _)) => name.right < x)
}

// The paper's double rule is at 192 and 195, and each line is a pixel wide.
const rule_edge = 195.5

test "a name that steps back from a tall ring isn't on the margin's rule" {
  svg = plotted(Cloud([39, 21, 5], 10), "A+C")
  name = writing(svg).first_where(line => line.text == "A 39") else panic("each stone is named")
  expect name.left > rule_edge
}

test "a caption isn't written on a dotted or a dashed line" {
  kind = each("dotted", "dashed")
  for (start, moves) in [
    (Cloud([24, 49, 6], 17), "CC B"),
    (Cloud([29, 56, 57], 0), "BBBB C"),
    (Cloud([8, 37, 20], 40), "AAA B"),
    (Cloud([55, 24, 5], 12), "C A"),
  ] {
    on_lines = crossed(plotted(start, moves), kind)
    expect on_lines.filter(text => text.contains("needs")) == []
  }
}

test "a caption stays by its ring, even in a crowd at the far edge" {
  (start, moves) = each(
    (Cloud([46, 40, 29, 17], 4), "BB AA B A DDD BB DD B D B DD B DDD CC D C AA CC A"),
    (Cloud([14, 36, 31], 40), "A B AAA BBBBB AA B AA BBBBB CC AAA A+C BBB A"),
    (Cloud([60, 29, 50], 18), "A C A BB AAA BB A BB AAA"),
  )

  svg = plotted(start, moves)
  caption = writing(svg).first_where(line => line.is_caption()) else panic("a climb is refused")
  expect inked_points(svg, "stall").any(((x, y)) => caption.is_within(24.0, x, y))
}

test "the total isn't crossed out by a ring or a snowflake" {
  (start, moves) = each(
    (Cloud([16, 18, 59], 19), "AA BB A BBBBB A BB B+C"),
    (Cloud([46, 27, 34, 42], 40), "CADADDDDCCCCCDBCCDDCBCAAACCBC A+B"),
  )

  on_marks = crossed(plotted(start, moves), each("stall", "freeze"))
  expect on_marks.filter(text => text.starts_with("the total")) == []
}

// Each label that has a light line from it, and the point that the line leads to.
fn leaders(svg: Str) -> List<(Written, Point)> {
  labels = writing(svg)
  svg.lines().filter_map(line => {
    path = try line.strip_prefix("<path class='pencil light' d='M")
    numbers = path.split_in(ascii_set("'Q ")).filter_map(word => word.to_int())
    [x, y, _, _, end_x, end_y] = numbers else panic("a line has two ends and a bow")
    label = labels.first_where(
      near => near.top < F64(y) < near.bottom and near.left - 5.0 < F64(x) < near.right + 5.0
    )
    (label else panic("a leader starts at a label"), Point { x: end_x, y: end_y })
  })
}

test "a name or a letter that's beside another stone's dot is joined to its own" {
  // These graphs have their ground at 288, 300 and 276.
  for (start, moves, expected) in [
    (Cloud([54, 42, 43], 8), "A B C", "C 43 to 252 {288 - rise(43)}"),
    (
      Cloud([42, 36, 32, 55], 11),
      "A D",
      "B 36 to 252 {300 - rise(36)}, A 42 to 252 {300 - rise(42)}",
    ),
    (Cloud([32, 15, 16, 40], 9), "D A", "C to 348 {276 - rise(16)}"),
  ] {
    joined = leaders(plotted(start, moves)).map(((label, to)) => "{label.text} to {to.x} {to.y}")
    expect joined.join(", ") == expected
  }
}

type StartingHeight = Int where 3 <= it <= 60
type StartingUpdraft = Int where 0 <= it <= 20

// Makes up to `length` random moves, seldom the freeze, and then tries one that may be refused.
fn random_game(start: Cloud, length: Int, seed: Int) -> Game {
  var rng = random.new(seed), moves = List<Move>(), cloud = copy start
  stones = start.heights.size
  for _ in 0..(8 * length) {
    stone: Stone = rng.below(stones)
    move = if rng.below(20) == 0 { Move.freeze(stone, rng.below(stones)) } else { Move.step(stone) }
    if moves.size < length and cloud.after(move) is some(next) {
      moves.push(move)
      cloud = next
    }
  }

  play(start, moves + [Move.step(rng.below(stones))])
}

test "no writing is written over, struck through by a zigzag or out of order, in any game" (
  heights: [StartingHeight; 4],
  updraft: StartingUpdraft,
  seed: Int,
) {
  start = Cloud(heights[..each(3, 4)].map(height => height), updraft)
  var top = 0
  svg = draw(random_game(start, each(3, 15, 29, 70), seed), :pencil, edit top).into_text()
  expect overwritten(svg) == []
  expect crossed(svg, "firm") == []
  expect swapped(svg) == []
}

// A test that calls this runs with three stones and with four, for games of several lengths.
fn each_game(heights: [StartingHeight], updraft: StartingUpdraft, seed: Int) -> Game {
  start = Cloud(heights[..each(3, 4)].map(height => height), updraft)
  random_game(start, each(0, 3, 15, 30, 70), seed)
}

// Which of some lines of writing have a mark of any kind on them, or within a pixel of them.
fn struck(svg: Str, lines: [Written]) -> List<Text> {
  kinds = ["firm", "light", "dotted", "dashed", "stall", "freeze"]
  points = kinds.flat_map(kind => inked_points(svg, kind))
  lines.filter(line => points.any(((x, y)) => line.is_within(1.0, x, y))).map(line => line.text)
}

fn Written.is_within(self, reach: F64, x: F64, y: F64) -> Bool {
  @left - reach < x < @right + reach and @top - reach < y < @bottom + reach
}

fn Written.is_caption(self) -> Bool { @text == "stalled" or @text.contains("needs") }

fn Written.is_name(self) -> Bool { @text[0] is 'A'..='D' and @right < F64(axis) }

test "every caption and name is on clear paper, in any game" (
  heights: [StartingHeight; 4],
  updraft: StartingUpdraft,
  seed: Int,
) {
  svg = drawn(each_game(heights, updraft, seed))
  expect struck(svg, writing(svg).filter(line => line.is_caption() or line.is_name())) == []
}

// Each strip's plot, which begins with its axis and ends where its rows begin.
fn plots(svg: Str) -> List<Text> {
  pieces = svg.split_text("<g class='ink hand' role='img' aria-label='no.'").list()
  pieces[..pieces.size - 1].map(
    piece => "{piece[(piece.find_bytes("<path class='ink light'") else panic("it has an axis"))..]}"
  )
}

fn expect_clear_totals(game: Game) {
  for strip in plots(drawn(game)) {
    totals = writing(strip).filter(line => line.text == "the total, {game.start().total}")
    [total] = totals else panic("each strip has its total once")
    dashes = inked_points(strip, "dashed")
    expect 0.0 < dashes[0].1 - total.bottom < 10.0
    expect dashes[0].0 < total.left and total.right < dashes[dashes.size - 1].0
    expect struck(strip, totals) == []
    expect overwritten(strip) == []
  }
}

test "the total is on clear paper just above its line, in any strip of any game" (
  heights: [StartingHeight; 4],
  updraft: StartingUpdraft,
  seed: Int,
) {
  expect_clear_totals(each_game(heights, updraft, seed))
}

test "the total is on clear paper, whichever turn a stone comes up to its line" {
  // A falls, and then freezes to B to make one stone that's nearly the whole total, and stalls.
  falls = each(0..=31)
  start = Cloud([2 << falls, (1 << 40) + 1], 0)
  expect_clear_totals(play(start, notation.parse("{"A".repeat(falls)} A+B")))
}

// A later strip or a way home can begin with a stone at any height up to the total, which is less
// than 280.
type ReachedHeight = Int where 3 <= it < 280

test "names are between the margin's rule and the ring, in any stall where a graph starts" (
  heights: [ReachedHeight; 4],
) {
  // With no updraft, odd stones are stalled.
  start = Cloud(heights[..each(2, 3, 4)].map(height => height | 1), 0)
  svg = plotted(start, each("", "A+B"))
  names = writing(plots(svg)[0]).filter(line => line.is_name())
  ring = inked_points(svg, "stall")
  expect names.size == start.heights.size and not ring.is_empty()
  for name in names {
    expect name.left > rule_edge and ring.all(((x, _)) => name.right < x)
  }

  expect struck(svg, names) == []

  // The ring still goes around each stone, so it has points in all four quarters about its dot.
  ground = inked_points(svg, "light")[0].1
  for height in start.heights {
    quarters = ring.map(((x, y)) => (x < F64(axis), y < ground - F64(rise(height))))
    expect Set.of(quarters).size == 4
  }
}

// Checks the names or the letters of a strip, lowest first, against the cloud that they stand for.
fn expect_own_dots(strip: Str, labels: [Written], cloud: Cloud) {
  ground = inked_points(strip, "light")[0].1  // The axis is drawn first, from the ground up.
  levels = cloud.heights.filter(height => height > 1).sorted().map(h => ground - F64(rise(h)))
  expect labels.map(label => ground - F64(rise(cloud.heights[label.text[0] - 'A']))) == levels

  joined = leaders(strip)
  for index, label in labels {
    gaps = levels.map(level => (level - (label.top + label.bottom) / 2.0).abs())
    ends = joined.filter(((from, _)) => from == label).map(((_, to)) => F64(to.y))
    expect ends == [] or ends == [levels[index]]
    if gaps.any(gap => gaps[index] - gap > 4.0) { expect ends.size == 1 }
    if gaps[index] <= 3.0 { expect ends == [] }
  }
}

test "no name or letter is left beside another stone's dot, in any strip of any game" (
  heights: [StartingHeight; 4],
  updraft: StartingUpdraft,
  seed: Int,
) {
  game = each_game(heights, updraft, seed)
  strips = plots(drawn(game))
  for index, strip in strips {
    labels = writing(strip).sorted_by(line => -line.bottom)
    expect_own_dots(strip, labels.filter(line => line.is_name()), game.clouds[30 * index])
    if index == strips.size - 1 and not game.moves.is_empty() {
      expect_own_dots(strip, labels.filter(line => line.text is "A" | "B" | "C" | "D"), game.end())
    }

    expect crossed(strip, "light") == []
  }
}

test "a caption asks for just the climb that was refused, by its stone and its cost, in any game" (
  heights: [StartingHeight; 4],
  updraft: StartingUpdraft,
  seed: Int,
) {
  game = each_game(heights, updraft, seed)
  var expected = List<Text>()
  end = game.end()
  if game.refused?.move is some(:step(stone)) and end.is_aloft(stone) and not end.is_stalled() {
    height = end.heights[stone]
    expected.push("{Char("ABCD"[stone])} needs {3 * height + 1 - height}")
  }

  captions = writing(drawn(game)).filter(line => line.is_caption()).map(line => line.text)
  expect captions.filter(text => text != "stalled") == expected
}
