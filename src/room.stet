// Finds room on a graph for a label, where it touches nothing that's there already.
import ./pen { Area, Point }

// Labels stay within `bounds`.
pub type Room { pub readonly bounds: Area, taken: List<Area> }

pub fn Room.new(bounds: Area) -> Room { Room { bounds, taken: [] } }

pub fn Room.reserve(edit self, area: Area) { @taken.push(area) }

pub fn Room.reserve_around(edit self, at: Point, radius: Int) {
  Point { x, y } = at
  @reserve(Area { left: x - radius, top: y - radius, right: x + radius, bottom: y + radius })
}

// A line takes up a small square at each pixel of its length.
pub fn Room.reserve_line(edit self, from: Point, to: Point) {
  (across, down) = (to.x - from.x, to.y - from.y)
  steps = max(max(across.abs(), down.abs()), 1)
  for step in 0..=steps {
    @reserve_around(Point { x: from.x + across * step / steps, y: from.y + down * step / steps }, 1)
  }
}

// Reserves the wanted area if it's free, and else the free one of its size that's nearest to
// `near`. Either way, its center is in `zone`.
pub fn Room.place(edit self, wanted: Area, near: Point, zone: Area) -> Area {
  @try_place(wanted, near, zone) else panic("a strip has room for all of its labels")
}

// The same, for a zone that may be full.
pub fn Room.try_place(edit self, wanted: Area, near: Point, zone: Area) -> Area? {
  area = try @find(wanted, near, zone)
  @reserve(area)
  area
}

fn Room.find(self, wanted: Area, near: Point, zone: Area) -> Area? {
  if zone.has(wanted.center()) and @is_free(wanted) { return wanted }
  for distance in 0..(@bounds.right - @bounds.left) {
    for across in reverse -distance..=distance {
      down = distance - across.abs()
      for y in [near.y - down, near.y + down] {
        center = Point { x: near.x + across, y }
        area = wanted.centered_on(center)
        if zone.has(center) and @is_free(area) { return area }
      }
    }
  }

  none
}

fn Room.is_free(self, area: Area) -> Bool {
  @bounds.holds(area) and not @taken.any(other => other.overlaps(area))
}

test "a label gets the place that it wants, or else the nearest that's free and within bounds" {
  var room = Room(Area { left: 0, top: 0, right: 100, bottom: 100 })
  wanted = Area { left: 40, top: 4, right: 60, bottom: 14 }
  near = Point { x: 50, y: 8 }
  expect room.place(wanted, near, room.bounds) == wanted
  expect room.place(wanted, near, room.bounds) == Area { ..wanted, top: 14, bottom: 24 }
}

test "a label keeps to its zone, even if the place that it wants is free" {
  var room = Room(Area { left: 0, top: 0, right: 100, bottom: 100 })
  wanted = Area { left: 40, top: 4, right: 60, bottom: 14 }
  expect room.place(wanted, wanted.center(), Area { ..room.bounds, right: 45 })
    == Area { ..wanted, left: 35, right: 55 }
}
