// Finds room on a graph for a label, where it touches nothing that's there already.
import ./pen { Area, Point }

// Labels stay within `bounds`.
pub type Room { bounds: Area, taken: List<Area> }

pub fn Room.new(bounds: Area) -> Room { Room { bounds, taken: [] } }

pub fn Room.reserve(edit self, area: Area) { @taken.push(area) }

// Reserves the wanted area if it's free, and else the nearest free one of its size.
pub fn Room.place(edit self, wanted: Area) -> Area {
  area = @nearest_free(wanted, wanted.center())
  @reserve(area)
  area
}

fn Room.nearest_free(self, wanted: Area, near: Point) -> Area {
  for distance in 0..(@bounds.right - @bounds.left) {
    for across in reverse -distance..=distance {
      down = distance - across.abs()
      for y in [near.y - down, near.y + down] {
        area = wanted.centered_on(Point { x: near.x + across, y })
        if @is_free(area) { return area }
      }
    }
  }

  panic("a strip has room for all of its labels")
}

fn Room.is_free(self, area: Area) -> Bool {
  @bounds.holds(area) and not @taken.any(other => other.overlaps(area))
}

test "a label gets the place that it wants, or else the nearest that's free and within bounds" {
  var room = Room(Area { left: 0, top: 0, right: 100, bottom: 100 })
  wanted = Area { left: 40, top: 4, right: 60, bottom: 14 }
  expect room.place(wanted) == wanted
  expect room.place(wanted) == Area { ..wanted, top: 14, bottom: 24 }
}
