// Handwriting and hand-drawn lines. The letters are strokes of our own and not a font, so a page
// looks the same on every machine, and we know how wide each line is.
import markup
import random

// Each is a class in style.html.
pub type Ink = ink | pencil | red

pub data Point { x: Int, y: Int }

// The nearest point to one that's some way from `from`.
pub fn offset(from: Point, x: F64, y: F64) -> Point {
  Point { x: from.x + pixels(x), y: from.y + pixels(y) }
}

pub fn pixels(length: F64) -> Int { length.round().to_int() else panic("a length is finite") }

pub data Area { left: Int, top: Int, right: Int, bottom: Int }

pub fn Area.around(at: Point, across: Int, down: Int) -> Area {
  Area { left: at.x, top: at.y, right: at.x, bottom: at.y }.grown(across, down)
}

pub fn Area.center(self) -> Point { Point { x: (@left + @right) / 2, y: (@top + @bottom) / 2 } }

pub fn Area.centered_on(self, at: Point) -> Area { @moved(at.x - @center().x, at.y - @center().y) }

pub fn Area.moved(self, across: Int, down: Int) -> Area {
  Area { left: @left + across, top: @top + down, right: @right + across, bottom: @bottom + down }
}

// The same area, with more on each side.
pub fn Area.grown(self, across: Int, down: Int) -> Area {
  Area { left: @left - across, top: @top - down, right: @right + across, bottom: @bottom + down }
}

pub fn Area.overlaps(self, other: Area) -> Bool {
  @left < other.right and other.left < @right and @top < other.bottom and other.top < @bottom
}

pub fn Area.has(self, at: Point) -> Bool { @left <= at.x <= @right and @top <= at.y <= @bottom }

pub fn Area.holds(self, other: Area) -> Bool {
  @left <= other.left and other.right <= @right and @top <= other.top and other.bottom <= @bottom
}

pub type Anchor = left | middle | right

// Glyphs are drawn for text of size 20, on a baseline of 0, with capitals 15 high.
const glyph_size = 20.0
const letter_gap = 3
const space_width = 7

data Glyph { width: Int, strokes: Text }

// Each line has a character, its width and its strokes as an SVG path.
const glyph_file: Str = embed "glyphs.txt"
const glyphs: Map<Char, Glyph> = Map.of(glyph_file.lines(), line => read_glyph(line))

fn read_glyph(line: Str) -> (Char, Glyph) {
  (digits, some(strokes)) = line[2..].cut(' ') else panic("a glyph has strokes")
  (Char(line[0]), Glyph { width: digits.to_int() else panic("a glyph has a width"), strokes })
}

// The shapes that `write` refers to, which go once in a page's defs.
pub fn glyph_definitions() -> List<Html> {
  var paths = List<Html>()
  for symbol, glyph in glyphs {
    paths.push("<path id='g{Int(symbol)}' d='{glyph.strokes}'/>\n")
  }

  paths
}

fn advance(symbol: Char) -> Int {
  if symbol == ' ' { return space_width }
  glyph = glyphs.get(symbol) else panic("the notebook writes only characters that have a glyph")
  glyph.width + letter_gap
}

pub fn width(text: Str, size: Int) -> F64 {
  F64(text.char_list().sum(symbol => advance(symbol)) * size) / glyph_size
}

pub fn capital_height(size: Int) -> F64 { F64(15 * size) / glyph_size }

// Writes one line. Its label carries the words, for screen readers and for searching the file.
pub fn write(text: Str, at: Point, size: Int, ink: Ink, anchor: Anchor = :left) -> Html {
  var tremor = tremor_at(at), letters = List<Html>(), x = 0
  for symbol in text.chars {
    if symbol != ' ' {
      lift = (tremor.float() - 0.5).to_fixed(1)
      tilt = tremor.between(-3, 3)
      letters.push("<use href='#g{Int(symbol)}' transform='translate({x} {lift})rotate({tilt})'/>")
    }

    x += advance(symbol)
  }

  left = F64(at.x) - match anchor {
    :left => 0.0
    :middle => (width(text, size) - F64(letter_gap * size) / glyph_size) / 2.0
    :right => width(text, size)
  }

  place = "translate({left.to_fixed(1)} {at.y})scale({F64(size) / glyph_size})skewX(-7)"
  "<g class='{ink} hand' role='img' aria-label='{text}' transform='{place}'>{letters}</g>\n"
}

// The paper that a line needs, with a small margin, if the middle of its baseline is at `at`. It
// allows for a comma, but not for the tail of a letter such as g.
pub fn area(text: Str, at: Point, size: Int) -> Area {
  reach = pixels(width(text, size) / 2.0) + 2
  top = at.y - pixels(capital_height(size).floor()) - 2
  Area { left: at.x - reach, top, right: at.x + reach, bottom: at.y + size / 4 }
}

// Writes a line in the area that `area` gave for it, wherever that has been moved to.
pub fn write_in(text: Str, place: Area, size: Int, ink: Ink) -> Html {
  write(text, Point { x: place.center().x, y: place.bottom - size / 4 }, size, ink, :middle)
}

// Breaks text between words, into lines that fit a width.
pub fn wrap(text: Str, size: Int, max_width: Int) -> List<Text> {
  var lines = List<Text>()
  for word in text.words() {
    if edit lines.last() is some(line) and width("{line} {word}", size) <= F64(max_width) {
      line.add(" {word}")
    } else {
      lines.push(word)
    }
  }

  lines
}

// Writes wrapped text, and moves `at` down to the line after it.
pub fn paragraph(text: Str, edit at: Point, size: Int, max_width: Int, ink: Ink) -> Html {
  var lines = List<Html>()
  for line in wrap(text, size, max_width) {
    lines.push(write(line, at, size, ink))
    at.y += size * 4 / 3
  }

  "{lines}"
}

// Draws a line that bows a little, though its ends are exact.
pub fn line(from: Point, to: Point, ink: Ink, weight: Weight = :firm) -> Html {
  var tremor = tremor_at(from)
  x = (from.x + to.x) / 2 + tremor.between(-1, 1)
  y = (from.y + to.y) / 2 + tremor.between(-1, 1)
  "<path class='{ink} {weight}' d='M{from.x} {from.y}Q{x} {y} {to.x} {to.y}'/>\n"
}

// Each is a class in style.html.
pub type Weight = firm | light | dotted | dashed

// The hand shakes alike at the same place, so a mark doesn't change as others are added.
pub fn tremor_at(at: Point) -> random.Rng { random.stream(at.x, at.y) }
