// The picture of a storm at its start: a cloud, its stones, and the updraft below it.
import markup
import math { tau }
import random
import ./notation
import ./pen { Point }
import ./rules { Cloud }

const center = Point { x: 426, y: 236 }
const ground = 428

pub fn draw(cloud: Cloud, seed: Int) -> Html {
  var rng = random.stream(seed, 1)
  var marks: List<Html> = [outline(edit rng)]
  tallest = cloud.heights.max() else panic("a puzzle has stones")
  for stone, height in cloud.heights {
    x = center.x - 105 + 210 * stone / (cloud.heights.size - 1)
    y = center.y + 70 - 108 * height / tallest
    marks.push(hailstone(stone, height, Point { x, y }, edit rng))
  }

  "{marks}{updraft(cloud.updraft)}{grass(edit rng)}"
}

// Billows around an oval that's flattened below.
fn outline(edit rng: random.Rng) -> Html {
  billows = 15
  var corners = List<Point>()
  for index in 0..billows {
    angle = tau * (F64(index) + 0.5 * rng.float()) / F64(billows)
    depth = if angle.sin() > 0.0 { 98.0 * angle.sin().sqrt() } else { 108.0 * angle.sin() }
    corners.push(pen.offset(center, 182.0 * angle.cos(), depth))
  }

  var path = "M{corners[billows - 1].x} {corners[billows - 1].y}"
  for index, corner in corners {
    previous = corners[(index + billows - 1) % billows]
    chord = ((corner.x - previous.x).pow(2) + (corner.y - previous.y).pow(2)).isqrt()
    radius = if corner.y > center.y + 70 { chord * 9 / 10 } else { chord * 6 / 10 }
    path.add("A{radius} {radius} 0 0 1 {corner.x} {corner.y}")
  }

  """
    <path d='{path}' fill='#b9cfe4' fill-opacity='0.4' transform='translate(4 4)'/>
    <path class='ink firm' d='{path}'/>

    """
}

// A knobbly ball of ice, with its height on it and its letter above.
fn hailstone(stone: rules.Stone, height: Int, at: Point, edit rng: random.Rng) -> Html {
  var path = ""
  for index in 0..13 {
    angle = tau * F64(index) / 13.0
    radius = 21.0 + 3.5 * rng.float()
    corner = pen.offset(at, radius * angle.cos(), radius * angle.sin())
    path.add("{if index == 0 { "M" } else { "L" }}{corner.x} {corner.y}")
  }

  number = pen.write("{height}", Point { ..at, y: at.y + 7 }, 21, :ink, :middle)
  name = pen.write("{notation.letter(stone)}", Point { ..at, y: at.y - 31 }, 19, :ink, :middle)
  """
    <path d='{path}Z' fill='#fdfeff'/><path class='ink firm' d='{path}Z'/>
    <path class='ink light' d='M{at.x + 17} {at.y + 5}q-2 10 -12 12'/>
    {number}{name}
    """
}

// A stronger updraft has more arrows, and one that has nothing has none.
fn updraft(strength: Int) -> Html {
  var arrows = List<Html>()
  for index in 0..strength.ceil_div(4) {
    x = center.x + if index % 2 == 0 { -70 - 12 * index } else { 58 + 12 * index }
    path = "M{x} {ground - 16}c-9 -14 9 -28 0 -46m-4 9l4 -9l7 7"
    arrows.push("<path class='ink firm' d='{path}'/>\n")
  }

  label = pen.write("updraft {strength}", Point { ..center, y: ground - 32 }, 20, :ink, :middle)
  "{arrows}{label}"
}

fn grass(edit rng: random.Rng) -> Html {
  left = center.x - 200
  var tufts = ""
  for index in 0..12 {
    tufts.add("M{left + 8 + 33 * index + rng.below(16)} {ground}l-3 -6m5 6l1 -8m1 8l4 -5")
  }

  line = pen.line(Point { x: left, y: ground }, Point { x: center.x + 200, y: ground }, :ink)
  "{line}<path class='ink light' d='{tufts}'/>\n"
}

test "each stone is drawn with its letter and its height" {
  svg = draw(Cloud([27, 5, 44], 9), 1).into_text()
  for label in ["A", "B", "C", "27", "5", "44", "updraft 9"] {
    expect svg.count("aria-label='{label}'") == 1
  }
}
