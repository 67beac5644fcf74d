// Where things are in one strip of a graph, with turns across and heights up. The heights are on a
// log scale, so every fall is the same length, and low stones don't crowd the ground.
import ../game { Game }
import ../paper
import ../pen { Area, Ink, Point }

pub const turns_across = 30
const narrow_turn = 2 * paper.square
const doubling_height = 3 * paper.square
const headroom = 2 * paper.square

pub const axis = paper.left + 3 * paper.square
pub const far_edge = axis + turns_across * narrow_turn

// This leaves room to label the last column.
pub const scale_edge = far_edge + 2 * paper.square + 4

// One row of a graph, from the turn `first` to the turn `last`. A game that's too long for one goes
// on in the next. Its scale runs from 1, at the ground, up to the storm's `total`.
pub data Strip { first: Size, last: Size, turn_width: Int, ground: Int, total: Size, ink: Ink }

pub fn Strip.new(game: Game, first: Size, top: Int, ink: Ink) -> Strip {
  last = min(first + turns_across, game.moves.size)

  // A game that would fill no more than half of a strip is spread out.
  turn_width = if game.moves.size <= turns_across / 2 { 2 * narrow_turn } else { narrow_turn }
  total = game.start().total
  ground = (top + headroom + rise(total)).round_up(paper.square)
  Strip { first, last, turn_width, ground, total, ink }
}

// A game with no moves has no last move, in any strip.
pub fn Strip.has_last_move(self, game: Game) -> Bool { @last > 0 and @last == game.moves.size }

// Labels keep to this, so they're clear of the names, the scale and the rows below the ground.
pub fn Strip.plot_area(self) -> Area {
  Area { left: axis, top: @ground - rise(@total) - headroom, right: scale_edge, bottom: @ground }
}

pub fn Strip.x(self, turn: Int) -> Int { axis + (turn - @first) * @turn_width }

pub fn Strip.point(self, turn: Int, height: Int) -> Point {
  Point { x: @x(turn), y: @ground - rise(height) }
}

// How far a height is above the ground, in pixels.
pub fn rise(height: Int) -> Int {
  require height >= 1

  pen.pixels(F64(height).log2() * F64(doubling_height))
}
