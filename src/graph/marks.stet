// The small marks of a graph. Those that are given the room claim what they cover, so that labels
// keep clear of them.
import markup
import ../paper
import ../pen { Area, Ink, Point }
import ../room { Room }

pub fn stroke(from: Point, to: Point, ink: Ink, weight: pen.Weight, edit room: Room) -> Html {
  room.reserve_line(from, to)
  pen.line(from, to, ink, weight)
}

pub fn dot(at: Point, ink: Ink, edit room: Room) -> Html {
  room.reserve_around(at, 2)
  "<circle class='{ink} firm' cx='{at.x}' cy='{at.y}' r='1.4'/>\n"
}

pub fn snowflake(at: Point, ink: Ink, edit room: Room) -> Html {
  room.reserve_around(at, 9)
  """
    <g class='{ink} freeze' transform='translate({at.x} {at.y})'>
    <circle r='7' fill='#dcecf8' stroke='none'/>
    <path d='M0 -9V9M-8 -4.5L8 4.5M-8 4.5L8 -4.5M-2 -8L0 -6L2 -8M-2 8L0 6L2 8M-8 -2L-5 -3L-6 -6M8 2L5 3L6 6M-8 2L-5 3L-6 6M8 -2L5 -3L6 -6'/>
    </g>

    """
}

pub fn splash(at: Point, ink: Ink, edit room: Room) -> Html {
  room.reserve(Area { left: at.x, top: at.y - 12, right: at.x + 12, bottom: at.y })
  "<path class='{ink} landing' d='M{at.x + 2} {at.y - 6}l1 -6m2 8l5 -5m-3 8l5 -1'/>\n"
}

// Writes on a patch of clean paper, which hides whatever was painted there before.
pub fn write_on_patch(text: Str, place: Area, size: Int, ink: Ink) -> Html {
  "{patch(place)}{pen.write_in(text, place, size, ink)}"
}

fn patch(area: Area) -> Html {
  Point { x, y } = area.center()
  "<ellipse cx='{x}' cy='{y}' rx='{area.right - x}' ry='{area.bottom - y}' fill='{paper.color}'/>\n"
}
