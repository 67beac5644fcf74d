// The labels that say which stone is which: names where a strip begins, and letters where the game
// ends. Where dots are close together, their labels are stacked in the same order.
import markup
import ../game { Game }
import ../notation
import ../pen { Ink, Point }
import ../room { Room }
import ../rules { Cloud, Stone }
import ./marks { dot, stroke, write_on_patch }
import ./strip { Strip, axis }

// A label is level with its dot when its baseline is `drop` below it.
table Kind   | text_size: Int | drop: Int {
  start_name | 13             | 5
  end_letter | 12             | 4
}

const line_spacing = 14
const leader_gap = 2  // This is between a name and its leader. A letter's patch leaves the same.

// A leader is a light line from a label to its own dot.
data Label { kind: Kind, stone: Stone, dot: Point, baseline: Int, has_leader: Bool }

// Names the stones where their lines begin. No name reaches further right than `limit`.
pub fn names(strip: Strip, cloud: Cloud, limit: Int, edit room: Room) -> Html {
  labels = stack(:start_name, strip, strip.first, cloud)
  right = min(axis - name_offset(has_leaders(labels)), limit)
  var marks = List<Html>()
  for label in labels {
    (name, at) = (name_of(label.stone, cloud), Point { x: right, y: label.baseline })
    marks.push(pen.write(name, at, label.kind.text_size, strip.ink, :right))
    marks.push(dot(label.dot, strip.ink, edit room))
    if label.has_leader {
      marks.push(label.leader(right + leader_gap, strip.ink, edit room))
    }
  }

  "{marks}"
}

// How far the names stand from their dots, so as to let a leader show.
fn name_offset(has_leader: Bool) -> Int {
  if has_leader { 17 } else { 8 }
}

fn name_of(stone: Stone, cloud: Cloud) -> Text { "{notation.letter(stone)} {cloud.heights[stone]}" }

pub fn widest_name(cloud: Cloud) -> Int {
  size = Kind.start_name.text_size
  widths = lowest_first(cloud).map(stone => pen.pixels(pen.width(name_of(stone, cloud), size)))
  widths.max() else panic("a strip begins with a stone aloft")
}

// Each aloft stone's letter, to the right of the dot where the game ends. Only dots, snowflakes and
// splashes have claimed any room that far right, so a letter never has to leave its stack.
pub fn end_letters(strip: Strip, game: Game, edit room: Room) -> Html {
  if not strip.has_last_move(game) { return "" }
  labels = stack(:end_letter, strip, strip.last, game.end())
  is_freeze = game.moves.last() is some(:freeze(_, _))
  x = strip.x(strip.last) + letter_offset(is_freeze, has_leaders(labels))
  var marks = List<Html>()
  for label in labels {
    letter = "{notation.letter(label.stone)}"
    place = pen.area(letter, Point { x, y: label.baseline }, label.kind.text_size)
    room.reserve(place)
    marks.push(write_on_patch(letter, place, label.kind.text_size, strip.ink))
    if label.has_leader { marks.push(label.leader(place.left, strip.ink, edit room)) }
  }

  "{marks}"
}

// How far the letters stand from their dots, so as to clear a snowflake and let a leader show.
table letter_offset(is_freeze: Bool, has_leader: Bool) -> Int {
  false | false => 9
  false | true  => 17
  true  | false => 15
  true  | true  => 21
}

// A label for each stone that's aloft at a turn, lowest first.
fn stack(kind: Kind, strip: Strip, turn: Size, cloud: Cloud) -> List<Label> {
  stones = lowest_first(cloud)
  dots = stones.map(stone => strip.point(turn, cloud.heights[stone]))
  wanted = dots.map(at => at.y + kind.drop)
  baselines = match kind {
    :start_name => stack_up(wanted, line_spacing)
    :end_letter => spread(wanted, line_spacing)
  }

  List.filled_by(stones.size, at => {
    has_leader = needs_leader(baselines[at], kind.text_size, dots[at], dots)
    Label { kind, stone: stones[at], dot: dots[at], baseline: baselines[at], has_leader }
  })
}

// The stones that are aloft.
fn lowest_first(cloud: Cloud) -> List<Stone> {
  var stones = List.filled_by(cloud.heights.size, stone => Stone(stone))
  stones.retain(stone => cloud.is_aloft(stone))
  stones.sorted_by(stone => cloud.heights[stone])
}

// Moves levels up, lowest first, until they're `gap` apart.
fn stack_up(take levels: List<Int>, gap: Int) -> List<Int> {
  for at in 1..levels.size { levels[at] = min(levels[at], levels[at - 1] - gap) }
  levels
}

// Moves levels, lowest first, until they're `gap` apart. Each goes halfway between where those
// below would push it and where those above would, so a crowd stays centered.
fn spread(levels: [Int], gap: Int) -> List<Int> {
  raised = stack_up(levels, gap)
  var lowered = copy levels
  for at in reverse 1..levels.size { lowered[at - 1] = max(lowered[at - 1], lowered[at] + gap) }
  List.filled_by(levels.size, at => (raised[at] + lowered[at]) / 2)
}

// Whether a label's middle is nearer another dot's level than its own, by more than 4 pixels. The
// hand's tremor can move a middle by half a pixel, so a close call gets its leader.
fn needs_leader(baseline: Int, size: Int, own: Point, dots: [Point]) -> Bool {
  [-0.5, 0.5].any(tremor => {
    middle = F64(baseline) - pen.capital_height(size) / 2.0 + tremor
    own_gap = (F64(own.y) - middle).abs()
    dots.any(other => own_gap - (F64(other.y) - middle).abs() > 4.0)
  })
}

fn has_leaders(labels: [Label]) -> Bool { labels.any(label => label.has_leader) }

// It starts at `x`, level with the label.
fn Label.leader(self, x: Int, ink: Ink, edit room: Room) -> Html {
  stroke(Point { x, y: @baseline - @kind.drop }, @dot, ink, :light, edit room)
}
