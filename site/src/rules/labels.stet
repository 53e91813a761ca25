// Finds room on the map for a recipe's name. Lengths are in pixels, from its top left corner.

// Spots are tried this far apart.
const step = 3

pub data Point { x: Int, y: Int }
pub data Extent { width: Int, height: Int }
pub data Area { left: Int, top: Int, right: Int, bottom: Int }

// The free spot that's nearest to the dot, or none if there's no room.
pub fn room_for(name: Extent, dot: Point, field: Extent, taken: [Area]) -> Area? {
  // The whole name is on the map, and it covers nothing.
  claim if result is some(spot) {
    spot.right - spot.left == name.width
      and spot.bottom - spot.top == name.height
      and 0 <= spot.left
      and spot.right <= field.width
      and 0 <= spot.top
      and spot.bottom <= field.height
      and every other in taken {
        spot.right <= other.left
          or other.right <= spot.left
          or spot.bottom <= other.top
          or other.bottom <= spot.top
      }
  }

  var best: Area? = none
  for top in 0..=field.height - name.height by step {
    for left in 0..=field.width - name.width by step {
      spot = Area { left, top, right: left + name.width, bottom: top + name.height }
      if best is some(found) and found.remoteness(dot) <= spot.remoteness(dot) { continue }
      if not taken.any(other => spot.overlaps(other)) { best = spot }
    }
  }

  best
}

fn Area.overlaps(self, other: Area) -> Bool {
  @left < other.right and other.left < @right and @top < other.bottom and other.top < @bottom
}

pub fn Area.nearest_to(self, point: Point) -> Point {
  Point { x: max(@left, min(point.x, @right)), y: max(@top, min(point.y, @bottom)) }
}

// It's measured to the middle of the nearest side, since a name that's off at a corner can seem to
// belong to another dot.
fn Area.remoteness(self, dot: Point) -> Int {
  near = @nearest_to(dot)
  (across, down) = ((@left + @right) / 2 - dot.x, (@top + @bottom) / 2 - dot.y)
  min(across.pow(2) + (near.y - dot.y).pow(2), (near.x - dot.x).pow(2) + down.pow(2))
}

pub fn Point.with_margin(self, margin: Int) -> Area {
  Area { left: @x - margin, top: @y - margin, right: @x + margin, bottom: @y + margin }
}

test "a name goes in the nearest free spot, if there's one" {
  (name, dot) = (Extent { width: 30, height: 12 }, Point { x: 45, y: 30 })
  above = Area { left: 0, top: 0, right: 90, bottom: 36 }
  expect room_for(name, dot, Extent { width: 90, height: 90 }, [above])
    == Area { left: 30, top: 36, right: 60, bottom: 48 }
  expect room_for(name, dot, Extent { width: 90, height: 47 }, [above]) is none
}
