// Finds the places on a sheet where the least is in the way of a new area. Such a place is a
// window, and the areas that it overlaps are its occupants.
//
// A large window has thousands of occupants, so they're never listed here. A band as tall as the
// window slides down the sheet, and each area is counted once as it enters, and once as it leaves.
import ./rect { Extent, Rect }

// An area, and how many occupants it counts as.
data Obstacle { area: Rect, weight: Int }

// A left edge that a window may have. `occupants` and `pixels` say how many more the band's window
// has here than at the column before, and `edges` how many of the band's areas end here.
data Column { x: Int, occupants: Int = 0, pixels: Int = 0, edges: Int = 0 }

data Window { area: Rect, pixels: Int }

// Returns up to `count` windows that overlap nothing in `fixed`, and at most `max_occupants` of
// `movable`. Those with the fewest pixels to move come first, and then the highest. Each starts at
// the sheet's edge or at an area's, since any other can slide up and left to one without gaining an
// occupant.
pub fn cheapest(
  sheet: Extent,
  movable: [Rect],
  fixed: [Rect],
  wanted: Extent,
  max_occupants: Int,
  count: Int,
) -> List<Rect> {
  var by_top = movable.map(area => Obstacle { area, weight: 1 })
    + fixed.map(area => Obstacle { area, weight: max_occupants + 1 })
  by_top.sort_by_int(obstacle => obstacle.area.y)

  lefts = Set.of([0] + by_top.map(obstacle => obstacle.area.right())).keys().sorted()
  var columns = lefts.filter(x => x + wanted.width <= sheet.width).map(x => Column { x })
  var best = List<Window>(), band = Heap<Obstacle>(), entered = 0, top = 0
  while top + wanted.height <= sheet.height {
    while by_top.get(entered) is some(next) and next.area.y < top + wanted.height {
      tally(edit columns, next, wanted, 1)
      band.push(next, leaves_sooner)
      entered += 1
    }

    while band.peek() is some(next) and next.area.bottom() <= top {
      tally(edit columns, next, wanted, -1)
      band.pop(leaves_sooner)
    }

    var occupants = 0, pixels = 0
    for column in columns {
      occupants += column.occupants
      pixels += column.pixels
      if occupants > max_occupants or (best.size == count and pixels >= best[count - 1].pixels) {
        continue
      }

      if column.x == 0 or column.edges > 0 {
        area = Rect { x: column.x, y: top, width: wanted.width, height: wanted.height }
        best.insert(best.partition_point(other => other.pixels <= pixels), Window { area, pixels })
        best.truncate(count)
      }
    }

    top = band.peek()?.area.bottom() else break
  }

  best.map(window => window.area)
}

fn leaves_sooner(a: Obstacle, b: Obstacle) -> Bool { a.area.bottom() < b.area.bottom() }

// Adds the obstacle to each window of the band that it overlaps, or with a `sign` of -1 removes it.
fn tally(edit columns: List<Column>, obstacle: Obstacle, wanted: Extent, sign: Int) {
  Obstacle { area, weight } = obstacle
  first = columns.partition_point(column => column.x + wanted.width <= area.x)
  if edit columns.get(first) is some(column) {
    column.occupants += sign * weight
    column.pixels += sign * area.pixel_count()
  }

  past = columns.partition_point(column => column.x < area.right())
  if edit columns.get(past) is some(column) {
    column.occupants -= sign * weight
    column.pixels -= sign * area.pixel_count()
    column.edges += sign
  }
}
