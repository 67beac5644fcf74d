// Three rows below a strip's ground: the number of the move that reached each turn, that move, and
// what the updraft then had.
import markup
import ../game { Game }
import ../notation
import ../pen { Point }
import ./strip { Strip, axis }

pub fn rows(strip: Strip, game: Game, moves_before: Size) -> Html {
  number_row = strip.ground + 16
  move_row = strip.ground + 34
  updraft_row = strip.ground + 52
  var marks: List<Html> = [
    pen.write("no.", Point { x: axis - 12, y: number_row }, 11, :ink, :right),
    pen.write("move", Point { x: axis - 12, y: move_row }, 11, :ink, :right),
    pen.write("updraft", Point { x: axis - 12, y: updraft_row }, 11, :ink, :right),
  ]

  for turn in strip.first..=strip.last {
    x = strip.x(turn)
    updraft = game.clouds[turn].updraft
    marks.push(pen.write("{updraft}", Point { x, y: updraft_row }, 11, strip.ink, :middle))
    if turn > strip.first {
      number = "{moves_before + turn}"
      marks.push(pen.write(number, Point { x, y: number_row }, 10, strip.ink, :middle))
      move = notation.write_move(game.moves[turn - 1])
      marks.push(pen.write(move, Point { x, y: move_row }, 13, strip.ink, :middle))
    }
  }

  "{marks}"
}
