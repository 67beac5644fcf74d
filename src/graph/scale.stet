// What a strip is measured against: its axes, the scale of heights, and the total that no stone can
// rise above.
import markup
import ../pen { Area, Point }
import ../room { Room, clearance }
import ./marks { stroke }
import ./strip { Strip, axis, far_edge, rise, scale_edge }

pub fn axes(strip: Strip) -> Html {
  origin = strip.point(strip.first, 1)
  ceiling = strip.point(strip.first, strip.total)
  var marks: List<Html> = [
    pen.line(origin, Point { ..ceiling, y: ceiling.y - 10 }, :ink, :light),
    pen.line(origin, Point { ..origin, x: far_edge }, :ink, :light),
  ]

  var height = 1
  while height < strip.total {
    tick = Point { x: scale_edge, y: strip.ground - rise(height) }
    marks.push(pen.line(tick, Point { ..tick, x: tick.x + 4 }, :ink, :light))
    marks.push(pen.write("{height}", Point { x: tick.x + 8, y: tick.y + 4 }, 10, :ink))
    height *= 2
  }

  "{marks}"
}

pub fn total_line(strip: Strip, edit room: Room) -> Html {
  ceiling = strip.point(strip.first, strip.total)
  stroke(ceiling, Point { ..ceiling, x: far_edge }, :ink, :dashed, edit room)
}

// It's just above the total's line, as near to the far end as there's room.
pub fn total_label(strip: Strip, edit room: Room) -> Html {
  text = "the total, {strip.total}"
  x = far_edge - pen.pixels(pen.width(text, 12) / 2.0)
  words = pen.area(text, Point { x, y: strip.point(strip.first, strip.total).y - 6 }, 12)
  along_line = Area { ..Area.around(words.center(), 0, 0), left: axis }

  // The space at each end keeps it from reading as part of a height or a caption.
  place = room.place(words.grown(8, clearance), words.center(), along_line)
  pen.write_in(text, words.centered_on(place.center()), 12, :ink)
}
