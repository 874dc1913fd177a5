import ./areas { rect_of }

type Spot = Int where 0 <= it <= 12
type Small = Int where 1 <= it <= 4

test "an area overlaps the kept ones just if it has a pixel of one" (
  drawn: [(Spot, Spot, Small, Small)],
) {
  areas = drawn.map(rect_of)
  var painted = Set<(Int, Int)>()
  for area in areas {
    for y in area.y..area.bottom() {
      for x in area.x..area.right() { painted.add((x, y)) }
    }
  }

  kept = Kept(areas)
  for y in 0..=16 {
    for x in 0..=16 {
      expect kept.overlaps(Rect { x, y, width: 1, height: 1 }) == painted.has((x, y))
    }
  }
}
