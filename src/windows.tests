import ./areas { rect_of, without_overlaps }
import ./rect { pixels_in }

type Spot = Int where 0 <= it <= 9
type Small = Int where 1 <= it <= 3
type Large = Int where 1 <= it <= 13
type Few = Int where 0 <= it <= 6

const sheet = Extent { width: 12, height: 12 }

test "the first window has the least to move of any position, and none has too much" (
  drawn: [(Spot, Spot, Small, Small); 30],
  fixed_count: Few,
  max_occupants: Few,
  width: Large,
  height: Large,
) {
  areas = without_overlaps(drawn.map(rect_of))
  fixed = areas.first_items(fixed_count)
  movable = areas[fixed.size..]
  var costs = Map<Rect, Int>()
  for y in 0..=12 - height {
    for x in 0..=12 - width {
      window = Rect { x, y, width, height }
      occupants = movable.filter(area => area.overlaps(window))
      if occupants.size <= max_occupants and not fixed.any(area => area.overlaps(window)) {
        costs[window] = pixels_in(occupants)
      }
    }
  }

  found = cheapest(sheet, movable, fixed, Extent { width, height }, max_occupants, 999)
  expect found.all(window => costs.has(window))
  expect found.first().map(window => costs[window]) == costs.values().min()
  expect found == found.sorted_by(window => (costs[window], window.y, window.x))
  expect cheapest(sheet, movable, fixed, Extent { width, height }, max_occupants, 3)
    == found.first_items(3)
}
