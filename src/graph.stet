// Plots a game as zigzags, in strips. Each layer of a strip is drawn by a module in graph/.
import markup
import math { tau }
import ./game { Game }
import ./graph/heights
import ./graph/ledger
import ./graph/scale
import ./graph/stacks
import ./graph/strip { Strip, axis, turns_across }
import ./graph/zigzags
import ./notation
import ./paper
import ./pen { Area, Ink, Point }
import ./room { Room, clearance }
import ./rules { Cloud }

const name_gap = 4  // This is between a name and a ring.

// Draws the graph below `top`, and moves that down past it. Its moves are numbered on from
// `moves_before`.
pub fn draw(game: Game, ink: Ink, edit top: Int, moves_before: Size = 0) -> Html {
  var strips = List<Html>()
  for first in 0..max(game.moves.size, 1) by turns_across {
    strip = Strip(game, first, top, ink)
    strips.push(draw_strip(strip, game, moves_before))
    top = strip.ground + 7 * paper.square
  }

  "{strips}"
}

// Marks claim their room in one order, and are painted in another. To stay by its stone, a height
// or a letter may hide a little of a ring, or of a dotted or dashed line. So it claims its room
// before those, and is painted after them.
fn draw_strip(strip: Strip, game: Game, moves_before: Size) -> Html {
  circled = stalls(strip, game)
  var names_limit = axis
  for ring in circled { names_limit = min(names_limit, ring.left() - name_gap) }

  // This is the order of claiming. A label that looks for room keeps clear of all that's above it
  // here. The total can go anywhere along its line, so it chooses last.
  var room = Room(strip.plot_area())
  names = stacks.names(strip, game.clouds[strip.first], names_limit, edit room)
  solid_lines = zigzags.solid(strip, game, edit room)
  letters = stacks.end_letters(strip, game, edit room)
  numbers = heights.labels(strip, game, edit room)
  dashed_line = scale.total_line(strip, edit room)
  dotted_lines = zigzags.dotted(strip, game, edit room)
  ring_outlines = outlines(strip, circled, edit room)
  ring_captions = captions(strip, circled, edit room)
  total = scale.total_label(strip, edit room)

  // This is the order of painting. Each layer covers those that come before it.
  layers = [
    scale.axes(strip),
    names,
    dashed_line,
    dotted_lines,
    solid_lines,
    ring_outlines,
    letters,
    numbers,
    ring_captions,
    total,
    ledger.rows(strip, game, moves_before),
  ]

  "{layers}"
}

// It goes around the stones from `high` to `low`, which are at the same turn. It reaches no further
// left than `leftmost`, so as to leave room for the names.
data Ring { high: Point, low: Point, leftmost: Int, caption: Text }

const ring_spiral = 1.1  // The outline spirals out by as much as a tenth.

fn Ring.center(self) -> Point { Point { ..@high, y: (@high.y + @low.y) / 2 + 3 } }

// How far it reaches from its center, up and down.
fn Ring.tall(self) -> F64 { F64(@low.y - @high.y) / 2.0 + 20.0 }

// How far it reaches to each side.
fn Ring.wide(self) -> F64 {
  min(13.0 + @tall() / 6.0, F64(@center().x - @leftmost) / ring_spiral)
}

// The line through its stones.
fn Ring.spine(self) -> Area {
  Area { left: @high.x, top: @high.y, right: @low.x, bottom: @low.y }
}

fn Ring.left(self) -> Int { @center().x - pen.pixels(ring_spiral * @wide()) }

fn ring_around(strip: Strip, turn: Size, heights: [Size], leftmost: Int, caption: Str) -> Ring {
  high = strip.point(turn, heights.max() else panic("a ring is around some stones"))
  low = strip.point(turn, heights.min() else panic("a ring is around some stones"))
  Ring { high, low, leftmost, caption }
}

// Rings the stones wherever the whole cloud stalled, or else the one whose climb was refused.
fn stalls(strip: Strip, game: Game) -> List<Ring> {
  leftmost = paper.margin_edge + 3 + stacks.widest_name(game.clouds[strip.first]) + name_gap
  var rings = List<Ring>()
  for turn in strip.first..=strip.last {
    if turn == strip.first and turn > 0 { continue }  // The strip before has circled this turn.
    cloud = game.clouds[turn]
    if cloud.is_stalled() {
      aloft = cloud.heights.filter(height => height > 1)
      rings.push(ring_around(strip, turn, aloft, leftmost, "stalled"))
    } else if turn == game.moves.size and game.refused?.reason is some(:weak_updraft(stone)) {
      height = cloud.heights[stone]
      need = "{notation.letter(stone)} needs {rules.climb_cost(height)}"
      rings.push(ring_around(strip, turn, [height], leftmost, need))
    }
  }

  rings
}

fn outlines(strip: Strip, rings: [Ring], edit room: Room) -> Html {
  var marks = List<Html>()
  for ring in rings { marks.push(outline(strip, ring, edit room)) }
  "{marks}"
}

// A loop that overshoots its start, as a hand's does.
fn outline(strip: Strip, ring: Ring, edit room: Room) -> Html {
  (center, tall, wide) = (ring.center(), ring.tall(), ring.wide())
  var path = "", previous: Point? = none
  for index in 0..=44 {
    angle = tau * (F64(index) / 38.0 - 0.35)
    spread = 0.94 + 0.004 * F64(index)
    x = F64(center.x) + spread * wide * angle.cos() - 2.0 * angle.sin()
    y = F64(center.y) + spread * tall * angle.sin()
    path.add("{if index == 0 { "M" } else { "L" }}{x.to_fixed(1)} {y.to_fixed(1)}")
    corner = Point { x: pen.pixels(x), y: pen.pixels(y) }
    if previous is some(from) { room.reserve_line(from, corner) }
    previous = corner
  }

  "<path class='{strip.ink} stall' d='{path}'/>\n"
}

// Captions lean to the right, so the last ring chooses first, or it could lose its place.
fn captions(strip: Strip, rings: [Ring], edit room: Room) -> Html {
  var marks = List<Html>()
  for ring in reverse rings { marks.push(caption(strip, ring, edit room)) }
  "{marks}"
}

// It goes below its ring, to the right if it can. If all of that is taken, it goes as close to the
// ring's stones as there's room. It's written smaller before it's moved far from them.
fn caption(strip: Strip, ring: Ring, edit room: Room) -> Html {
  foot = pen.offset(ring.center(), 0.0, ring.tall())
  below = Area { left: foot.x - 44, top: foot.y + 6, right: foot.x + 44, bottom: foot.y + 22 }
  for (size, max_gap) in [(15, 36), (13, 36), (11, 36), (11, paper.width)] {
    words = pen.area(ring.caption, Point { x: ring.low.x + 38, y: ring.low.y + 40 }, size)
    wanted = words.grown(clearance, clearance)
    found =
      room.try_place(wanted, foot, below) else room.try_place_beside(wanted, ring.spine(), max_gap)
    if found is some(place) {
      return pen.write_in(ring.caption, words.centered_on(place.center()), size, strip.ink)
    }
  }

  panic("a strip has room for all of its labels")
}
