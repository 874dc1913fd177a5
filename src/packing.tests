type Spot = Int where 0 <= it <= 8
type Small = Int where 1 <= it <= 4

const sheet = Extent { width: 12, height: 12 }

fn is_vacant(area: Rect, taken: [Rect]) -> Bool {
  area.right() <= 12 and area.bottom() <= 12 and not taken.any(other => other.overlaps(area))
}

// Tries every position, in reading order.
fn first_vacancy(extent: Extent, taken: [Rect]) -> Rect? {
  for y in 0..12 {
    for x in 0..12 {
      area = Rect { x, y, width: extent.width, height: extent.height }
      if is_vacant(area, taken) { return area }
    }
  }

  none
}

// The areas may overlap or repeat, as those of several indexes do.
fn areas_of(drawn: [(Spot, Spot, Small, Small)]) -> List<Rect> {
  drawn.map(((x, y, width, height)) => Rect { x, y, width, height })
}

test "one area goes in the first vacancy" (
  drawn: [(Spot, Spot, Small, Small)],
  width: Small,
  height: Small,
) {
  extent = Extent { width, height }
  expect pack(sheet, areas_of(drawn), [extent]) == [first_vacancy(extent, areas_of(drawn))]
}

test "areas are vacant, and one is left out only if it fits nowhere" (
  drawn: [(Spot, Spot, Small, Small)],
  sides: [(Small, Small)],
) {
  wanted = sides.map(((width, height)) => Extent { width, height })
  var taken = areas_of(drawn)
  found = pack(sheet, taken, wanted)
  for i, extent in wanted {
    area = found[i] else continue
    expect area.extent() == extent and is_vacant(area, taken)
    taken.push(area)
  }

  for i, extent in wanted {
    if found[i] is none { expect first_vacancy(extent, taken) is none }
  }
}

test "an area that has a place keeps it, and the others go around it" {
  wanted = [Extent { width: 12, height: 1 }, Extent { width: 1, height: 1 }]
  kept = Rect { x: 5, y: 0, width: 1, height: 1 }
  expect pack_rest(sheet, [], wanted, [none, kept])
    == [some(Rect { x: 0, y: 1, width: 12, height: 1 }), some(kept)]
}

test "equal areas fill the sheet exactly" {
  found = pack(sheet, [], List.filled(13, Extent { width: 3, height: 4 }))
  expect found.count(area => area is not none) == 12
}

test "an area that's wider or taller than the sheet is left out" {
  wanted = [Extent { width: 13, height: 1 }, Extent { width: 1, height: 13 }]
  expect pack(sheet, [], wanted).all(area => area is none)
}
