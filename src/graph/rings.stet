// Circles each turn at which the cloud stalled, or a climb went unpaid.
import markup
import math { tau }
import ../game { Game }
import ../notation
import ../paper
import ../pen { Area, Ink, Point }
import ../room { Room }
import ../rules { Cloud, climb_cost }
import ./strip { Strip, axis }

// It goes around the stones from `high` to `low`, which are at the same turn. From its center, it
// reaches `tall` up and down, and `wide` to each side.
pub data Ring { high: Point, low: Point, tall: F64, wide: F64, caption: Text }

fn Ring.around(strip: Strip, turn: Size, heights: [Size], caption: Str) -> Ring {
  high = strip.point(turn, heights.max() else panic("a ring is around some stones"))
  low = strip.point(turn, heights.min() else panic("a ring is around some stones"))
  tall = F64(low.y - high.y) / 2.0 + 20.0
  Ring { high, low, tall, wide: 13.0 + tall / 6.0, caption }
}

fn Ring.center(self) -> Point { Point { ..@high, y: (@high.y + @low.y) / 2 + 3 } }

// The middle of its lower end.
pub fn Ring.foot(self) -> Point { pen.offset(@center(), 0.0, @tall) }

// The line through its stones.
pub fn Ring.spine(self) -> Area {
  Area { left: @high.x, top: @high.y, right: @low.x, bottom: @low.y }
}

// A turn has at most one ring, so a climb that's refused in a stall gets just the stall's.
pub fn in_strip(strip: Strip, game: Game) -> List<Ring> {
  var rings = List<Ring>()
  for turn in strip.first..=strip.last {
    if turn == strip.first and turn > 0 { continue }  // The strip before has circled this turn.
    found = stall(strip, game.clouds[turn], turn) else unpaid_climb(strip, game, turn)
    if found is some(ring) { rings.push(ring) }
  }

  rings
}

// A ring around every stone that's aloft, if none of them can move.
fn stall(strip: Strip, cloud: Cloud, turn: Size) -> Ring? {
  if not cloud.is_stalled() { return none }
  Ring.around(strip, turn, cloud.heights.filter(height => height > 1), "stalled")
}

// A ring around the stone whose climb was refused, if that's how the game ends at this turn.
fn unpaid_climb(strip: Strip, game: Game, turn: Size) -> Ring? {
  if turn < game.moves.size { return none }
  some(:weak_updraft(stone)) = game.refused?.reason else return none
  height = game.end().heights[stone]
  Ring.around(strip, turn, [height], "{notation.letter(stone)} needs {climb_cost(height)}")
}

// An outline is a loop of short steps that overshoots its start, as a hand's does.
const steps_around = 38
const last_step = 44
const first_angle = -0.35  // This is in whole turns, clockwise from the right.

// It spirals outward, so at each step it's this many times the ring's size.
fn spiral(step: Int) -> F64 { F64(940 + 4 * step) / 1000.0 }

// It has passed its left side by this step, so it reaches no further left than this allows.
const left_spiral = spiral(40)

const rule_gap = 3  // This is between the margin's rule and a name.
const name_gap = 4  // This is between a name and a ring.

// Names and rings share the paper between the margin's rule and the axis, and each makes way for
// the other. A ring is narrowed until the widest name fits beside it. The names then step back from
// the ring, so this returns how far right they may reach.
pub fn make_way_for_names(edit rings: [Ring], widest_name: Int) -> Int {
  leftmost = paper.margin_edge + rule_gap + widest_name + name_gap
  var names_limit = axis
  for edit ring in rings {
    x = ring.center().x
    ring.wide = min(ring.wide, F64(x - leftmost) / left_spiral)
    names_limit = min(names_limit, x - pen.pixels(left_spiral * ring.wide) - name_gap)
  }

  names_limit
}

pub fn outlines(rings: [Ring], ink: Ink, edit room: Room) -> Html {
  var marks = List<Html>()
  for ring in rings { marks.push(outline(ring, ink, edit room)) }
  "{marks}"
}

fn outline(ring: Ring, ink: Ink, edit room: Room) -> Html {
  center = ring.center()
  var path = "", previous: Point? = none
  for step in 0..=last_step {
    angle = tau * (F64(step) / F64(steps_around) + first_angle)
    lean = 2.0 * angle.sin()
    x = F64(center.x) + spiral(step) * ring.wide * angle.cos() - lean
    y = F64(center.y) + spiral(step) * ring.tall * angle.sin()
    path.add("{if step == 0 { "M" } else { "L" }}{x.to_fixed(1)} {y.to_fixed(1)}")
    corner = Point { x: pen.pixels(x), y: pen.pixels(y) }
    if previous is some(from) { room.reserve_line(from, corner) }
    previous = corner
  }

  "<path class='{ink} stall' d='{path}'/>\n"
}
