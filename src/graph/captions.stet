// Writes each ring's caption on clear paper, as near to the ring as there's room.
import markup
import ../pen { Area, Ink, Point }
import ../room { Room, clearance }
import ./heights
import ./rings { Ring }

// A caption is written smaller, down to the size of a height, before it's moved far from its ring.
const smallest_size = heights.text_size
const sizes = [15, 13, smallest_size]
const widest_gap = 36  // A caption that's further than this from its ring's stones is far.

// It would like the middle of its baseline to be this far right of the ring's lowest stone, and
// this far below.
const wanted_across = 38
const wanted_down = 40

// It's below its ring if its center is in this area, which is measured from the ring's foot.
const below_foot = Area { left: -44, top: 6, right: 44, bottom: 22 }

// Captions lean to the right, so the last ring chooses first, or it could lose its place.
pub fn write(rings: [Ring], ink: Ink, edit room: Room) -> Html {
  var marks = List<Html>()
  for ring in reverse rings {
    (size, place) = find_place(ring, edit room)
    marks.push(pen.write_in(ring.caption, place.grown(-clearance, -clearance), size, ink))
  }

  "{marks}"
}

// Returns the size to write at, and the paper that it has claimed. That's below the ring if it can
// be, and otherwise beside it. Only if no size fits by the ring does it go further off.
fn find_place(ring: Ring, edit room: Room) -> (Int, Area) {
  foot = ring.foot()
  below = below_foot.moved(foot.x, foot.y)
  for size in sizes {
    wanted = wanted_area(ring, size)
    if room.try_place(wanted, foot, below) is some(place) { return (size, place) }
    if room.try_place_beside(wanted, ring.spine(), widest_gap) is some(place) {
      return (size, place)
    }
  }

  (smallest_size, room.place_beside(wanted_area(ring, smallest_size), ring.spine()))
}

fn wanted_area(ring: Ring, size: Int) -> Area {
  at = Point { x: ring.low.x + wanted_across, y: ring.low.y + wanted_down }
  pen.area(ring.caption, at, size).grown(clearance, clearance)
}
