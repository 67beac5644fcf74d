// Finds room on a graph for a label, where it touches nothing that's there already.
import ./pen { Area, Point }

pub const clearance = 2  // Writing that has no patch keeps this much more paper clear around it.

// Labels stay within `bounds`.
pub type Room { pub readonly bounds: Area, taken: List<Area> }

pub fn Room.new(bounds: Area) -> Room { Room { bounds, taken: [] } }

pub fn Room.reserve(edit self, area: Area) { @taken.push(area) }

pub fn Room.reserve_around(edit self, at: Point, radius: Int) {
  @reserve(Area.around(at, radius, radius))
}

// A line takes up a small square at each pixel of its length.
pub fn Room.reserve_line(edit self, from: Point, to: Point) {
  (across, down) = (to.x - from.x, to.y - from.y)
  steps = max(max(across.abs(), down.abs()), 1)
  for step in 0..=steps {
    @reserve_around(Point { x: from.x + across * step / steps, y: from.y + down * step / steps }, 1)
  }
}

// Reserves the wanted area if it's free, and else the free one of its size that's nearest to
// `near`. Either way, its center is in `zone`.
pub fn Room.place(edit self, wanted: Area, near: Point, zone: Area) -> Area {
  @try_place(wanted, near, zone) else panic("a strip has room for all of its labels")
}

// The same, for a zone that may be full.
pub fn Room.try_place(edit self, wanted: Area, near: Point, zone: Area) -> Area? {
  is_available = zone.has(wanted.center()) and @is_free(wanted)
  area = if is_available { wanted } else { try @find(wanted, Area.around(near, 0, 0), zone) }
  @reserve(area)
  area
}

// Reserves a free area of the wanted size, with as small a gap as it can between that and `mark`.
// Going by its center would put a long label far above or below, when there's room alongside.
pub fn Room.place_beside(edit self, wanted: Area, mark: Area) -> Area {
  @try_place_beside(wanted, mark, Int.max_value())
    else panic("a strip has room for all of its labels")
}

// The same, but it returns none if the gap would be more than `max_gap`.
pub fn Room.try_place_beside(edit self, wanted: Area, mark: Area, max_gap: Int) -> Area? {
  touching = mark.grown((wanted.right - wanted.left) / 2, (wanted.bottom - wanted.top) / 2)
  area = try @find(wanted, touching, @bounds, max_gap)
  @reserve(area)
  area
}

// The free area of the wanted size whose center is in `zone`, and is nearest to any part of `near`.
// A distance is the sum of how far it is across and down.
fn Room.find(
  self,
  wanted: Area,
  near: Area,
  zone: Area,
  max_distance: Int = Int.max_value(),
) -> Area? {
  widest = max(near.left - zone.left, zone.right - near.right)
  tallest = max(near.top - zone.top, zone.bottom - near.bottom)
  for distance in 0..=min(widest + tallest, max_distance) {
    for x in reverse (near.left - distance)..=(near.right + distance) {
      down = distance - max(max(near.left - x, x - near.right), 0)
      (top, bottom) = (near.top - down, near.bottom + down)

      // Unless this column is new, only its two ends haven't been tried.
      step = if down == 0 { 1 } else { bottom - top }
      for y in top..=bottom by step {
        center = Point { x, y }
        area = wanted.centered_on(center)
        if zone.has(center) and @is_free(area) { return area }
      }
    }
  }

  none
}

fn Room.is_free(self, area: Area) -> Bool {
  @bounds.holds(area) and not @taken.any(other => other.overlaps(area))
}

test "a label gets the place that it wants, or else the nearest that's free and within bounds" {
  var room = Room(Area { left: 0, top: 0, right: 100, bottom: 100 })
  wanted = Area { left: 40, top: 4, right: 60, bottom: 14 }
  near = Point { x: 50, y: 8 }
  expect room.place(wanted, near, room.bounds) == wanted
  expect room.place(wanted, near, room.bounds) == Area { ..wanted, top: 14, bottom: 24 }
}

test "a label keeps to its zone, even if the place that it wants is free" {
  var room = Room(Area { left: 0, top: 0, right: 100, bottom: 100 })
  wanted = Area { left: 40, top: 4, right: 60, bottom: 14 }
  expect room.place(wanted, wanted.center(), Area { ..room.bounds, right: 45 })
    == Area { ..wanted, left: 35, right: 55 }
}

test "a long label goes alongside a mark, and not beyond the lines above and below it" {
  var room = Room(Area { left: 0, top: 0, right: 200, bottom: 100 })
  mark = Area { left: 40, top: 40, right: 60, bottom: 60 }
  room.reserve(mark)
  for y in [35, 65] { room.reserve_line(Point { x: 0, y }, Point { x: 200, y }) }
  expect room.try_place_beside(Area { left: 0, top: 0, right: 80, bottom: 10 }, mark, 100)
    == Area { left: 60, top: 36, right: 140, bottom: 46 }
}

test "a label gets no place beside a mark if the gap would be too wide" {
  var room = Room(Area { left: 0, top: 0, right: 200, bottom: 10 })
  room.reserve(Area { ..room.bounds, right: 50 })
  (wanted, mark) = (Area { ..room.bounds, right: 80 }, Area { ..room.bounds, right: 20 })
  expect room.try_place_beside(wanted, mark, 29) is none
  expect room.try_place_beside(wanted, mark, 30) == Area { ..wanted, left: 50, right: 130 }
}

test "with no limit on the gap, a label goes as far from a mark as it has to" {
  var room = Room(Area { left: 0, top: 0, right: 900, bottom: 10 })
  room.reserve(Area { ..room.bounds, right: 800 })
  (wanted, mark) = (Area { ..room.bounds, right: 80 }, Area { ..room.bounds, right: 20 })
  expect room.place_beside(wanted, mark) == Area { ..wanted, left: 800, right: 880 }
}
