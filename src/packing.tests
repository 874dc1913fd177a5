import ./areas { is_vacant, rect_of }

type Spot = Int where 0 <= it <= 8
type Small = Int where 1 <= it <= 4

const sheet = Extent { width: 12, height: 12 }

// Tries every position, in reading order.
fn first_vacancy(extent: Extent, taken: [Rect]) -> Rect? {
  for y in 0..12 {
    for x in 0..12 {
      area = Rect { x, y, width: extent.width, height: extent.height }
      if is_vacant(area, sheet, taken) { return area }
    }
  }

  none
}

// The taken areas may overlap or repeat, as those of several indexes do.
test "one area goes in the first vacancy" (
  drawn: [(Spot, Spot, Small, Small)],
  width: Small,
  height: Small,
) {
  extent = Extent { width, height }
  expect pack(sheet, drawn.map(rect_of), [extent]) == [first_vacancy(extent, drawn.map(rect_of))]
}

test "areas are vacant, and one is left out only if it fits nowhere" (
  drawn: [(Spot, Spot, Small, Small)],
  sides: [(Small, Small)],
) {
  wanted = sides.map(((width, height)) => Extent { width, height })
  var taken = drawn.map(rect_of)
  found = pack(sheet, taken, wanted)
  for i, extent in wanted {
    area = found[i] else continue
    expect area.extent() == extent and is_vacant(area, sheet, taken)
    taken.push(area)
  }

  for i, extent in wanted {
    if found[i] is none { expect first_vacancy(extent, taken) is none }
  }
}

test "an area that has a place keeps it, and the others go around it" {
  wanted = [Extent { width: 12, height: 1 }, Extent { width: 1, height: 1 }]
  kept = Rect { x: 5, y: 0, width: 1, height: 1 }
  expect pack_rest(sheet, [], wanted, [none, kept])
    == [some(Rect { x: 0, y: 1, width: 12, height: 1 }), some(kept)]
}

test "equal areas fill the sheet exactly" {
  found = pack(sheet, [], List.filled(13, Extent { width: 3, height: 4 }))
  expect found.count(area => area is not none) == 12
}

test "an area that's wider or taller than the sheet is left out" {
  wanted = [Extent { width: 13, height: 1 }, Extent { width: 1, height: 13 }]
  expect pack(sheet, [], wanted).all(area => area is none)
}
