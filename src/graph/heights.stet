// The height that each move reached, written by its dot.
import markup
import ../game { Game }
import ../pen { Area, Point }
import ../room { Room }
import ./marks { write_on_patch }
import ./strip { Strip }
import ./zigzags { height_reached }

pub const text_size = 11

// They read from left to right, as each is kept to the left of the next. None strays so far left as
// to squeeze out the one before.
pub fn labels(strip: Strip, game: Game, edit room: Room) -> Html {
  var marks = List<Html>(), rightmost = room.bounds.right
  for turn in reverse strip.first..strip.last {
    height = height_reached(game, turn)
    if height == 1 { continue }
    number = "{height}"
    reached = strip.point(turn + 1, height)
    is_freeze = game.moves[turn] is :freeze(_, _)
    wanted = pen.area(number, label_place(reached, height, is_freeze), text_size)
    zone = Area { ..room.bounds, left: reached.x - 20, right: rightmost }
    place = room.place(wanted, reached, zone)
    marks.push(write_on_patch(number, place, text_size, strip.ink))
    rightmost = place.center().x - 8
  }

  "{marks.reversed()}"
}

// A label keeps out of the way of the stone's next step, which is up if it's odd and down if not.
fn label_place(at: Point, height: Int, is_freeze: Bool) -> Point {
  if is_freeze { return Point { x: at.x - 4, y: at.y - 13 } }
  if height % 2 == 0 { Point { x: at.x + 11, y: at.y - 3 } } else { Point { ..at, y: at.y + 14 } }
}
