// Reads a graph back from its SVG, for the tests. These measures are the tests' own, so that a slip
// in the program's can't hide itself. Only the width of the letters comes from the pen.
import ../pen

pub const axis_x = 252.0

// The paper's double rule is at 192 and 195, and each line is a pixel wide.
pub const rule_edge = 195.5

// Each strip's plot, which begins with its axis and ends where its rows begin.
pub fn plots(svg: Str) -> List<Text> {
  pieces = svg.split_text("<g class='ink hand' role='img' aria-label='no.'").list()
  pieces[..pieces.size - 1].map(
    piece => "{piece[(piece.find_bytes("<path class='ink light'") else panic("it has an axis"))..]}"
  )
}

// Where the ground is, in a plot or in a graph's first strip. The axis is drawn first, from there.
pub fn ground(svg: Str) -> F64 {
  :line(from, _) = shapes(svg, "ink light")[0] else panic("the axis is a line")
  from.y
}

// Where a height belongs in that strip. Each doubling is 36 pixels.
pub fn level(svg: Str, height: Int) -> F64 { ground(svg) - (36.0 * F64(height).log2()).round() }

// Marks

pub data Spot { x: F64, y: F64 }

// A line's slight bow is left out.
type Shape = snowflake(Spot) | dot(Spot) | line(Spot, Spot) | outline(List<Spot>)

// The marks of one kind, such as "firm", or of one ink and kind, such as "pencil firm".
fn shapes(svg: Str, style: Str) -> List<Shape> {
  svg.lines().filter_map(line => {
    shape: Shape = match numbers_in(try line.cut_text("{style}' ").1)[..] {
      [x, y] => :snowflake(Spot { x, y })
      [x, y, _radius] => :dot(Spot { x, y })
      [x, y, _, _, end_x, end_y] => :line(Spot { x, y }, Spot { x: end_x, y: end_y })
      corners => :outline(corners.chunks(2).map(pair => Spot { x: pair[0], y: pair[1] }))
    }

    shape
  })
}

// The numbers in an element's attributes, including those of a path or a transform.
fn numbers_in(attributes: Str) -> List<F64> {
  attributes.split_in(ascii_set("'MLQ ()")).filter_map(word => word.to_float())
}

// The two ends of every firm line, with x as a wide column and y as pixels above the ground.
pub fn strokes(svg: Str) -> List<(F64, F64, F64, F64)> {
  base = ground(svg)
  shapes(svg, "pencil firm").filter_map(shape => {
    :line(from, to) = shape else return none
    ((from.x - axis_x) / 48.0, base - from.y, (to.x - axis_x) / 48.0, base - to.y)
  })
}

// Points along the marks of one kind. A snowflake is taken as a square.
pub fn inked_points(svg: Str, kind: Str) -> List<Spot> {
  var points = List<Spot>()
  for shape in shapes(svg, kind) {
    match shape {
      :snowflake(at) => for across in [-8.0, 0.0, 8.0] {
        for down in [-9.0, 0.0, 9.0] { points.push(Spot { x: at.x + across, y: at.y + down }) }
      }
      :dot(at) => points.push(at)
      :line(from, to) => for step in 0..=50 {
        share = F64(step) / 50.0
        points.push(Spot {
          x: from.x + (to.x - from.x) * share,
          y: from.y + (to.y - from.y) * share,
        })
      }
      :outline(corners) => points.extend(corners)
    }
  }

  points
}

pub fn all_ink(svg: Str) -> List<Spot> {
  ["firm", "light", "dotted", "dashed", "stall", "freeze"].flat_map(kind => inked_points(svg, kind))
}

// The clean paper behind a height or a letter, which reaches `across` to each side of its center.
pub data Patch { center: Spot, across: F64 }

pub fn patches(svg: Str) -> List<Patch> {
  svg.lines().filter_map(line => {
    [x, y, across, _] =
      numbers_in(try line.strip_prefix("<ellipse ")) else panic("a patch is an oval")
    Patch { center: Spot { x, y }, across }
  })
}

// Writing

// A line of writing, and the edges of its capitals and digits.
pub data Written { text: Text, is_penciled: Bool, left: F64, top: F64, right: F64, bottom: F64 }

pub fn writing(svg: Str) -> List<Written> {
  svg.lines().filter_map(line => {
    (text, rest) = (try line.cut_text("aria-label='").1).cut('\'')
    place = numbers_in((try rest).cut('>').0)
    [left, bottom, scale, _] = place else panic("writing has a place, a scale and a slant")
    right = left + scale * (pen.width(text, 20) - 3.0)
    is_penciled = line.starts_with("<g class='pencil hand' role='img' ")
    Written { text, is_penciled, left, top: bottom - 15.0 * scale, right, bottom }
  })
}

pub fn Written.is_caption(self) -> Bool { @text == "stalled" or @text.contains("needs") }

pub fn Written.is_name(self) -> Bool { @text[0] is 'A'..='D' and @right < axis_x }

pub fn Written.is_within(self, reach: F64, at: Spot) -> Bool {
  @left - reach < at.x < @right + reach and @top - reach < at.y < @bottom + reach
}

// Each label that has a light line from it, and the point that the line leads to.
pub fn leaders(svg: Str) -> List<(Written, Spot)> {
  labels = writing(svg)
  shapes(svg, "pencil light").map(shape => {
    :line(from, to) = shape else panic("a leader is a line")
    label = labels.first_where(
      near => near.top < from.y < near.bottom and near.left - 5.0 < from.x < near.right + 5.0
    )
    (label else panic("a leader starts at a label"), to)
  })
}

// Faults

// Names each of the lines that has some of the ink on it, or within `reach` of it.
pub fn crossed(lines: [Written], ink: [Spot], reach: F64 = 0.0) -> List<Text> {
  lines.filter(line => ink.any(at => line.is_within(reach, at))).map(line => line.text)
}

// Names each pair of lines that are written one over the other.
pub fn overwritten(svg: Str) -> List<Text> {
  lines = writing(svg)
  var pairs = List<Text>()
  for index, one in lines {
    for other in lines[..index] {
      is_level = one.top < other.bottom and other.top < one.bottom
      if is_level and one.left < other.right and other.left < one.right {
        pairs.push("{one.text} over {other.text}")
      }
    }
  }

  pairs
}

// Names each height that begins or ends no further right than the one before it, in one strip.
pub fn swapped(svg: Str) -> List<Text> {
  plots(svg).flat_map(plot => {
    // A height is the first writing after its patch.
    heights = plot.split_text("<ellipse ")
      .list()[1..]
      .map(patched => writing(patched)[0])
      .filter(label => label.text.to_int() is not none)
    var pairs = List<Text>()
    for index in 1..heights.size {
      (one, next) = (heights[index - 1], heights[index])
      if next.left <= one.left or next.right <= one.right {
        pairs.push("{next.text} before {one.text}")
      }
    }

    pairs
  })
}
