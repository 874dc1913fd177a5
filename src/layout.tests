import ./areas { expect_room, rect_of, row, span, without_overlaps }

type Spot = Int where 0 <= it <= 20
type Small = Int where 1 <= it <= 6
type Width = Int where 6 <= it <= 30
type Count = Int where 1 <= it <= 60
type Drawn = List<(Spot, Spot, Small, Small)>

fn sizes_of(areas: [Rect]) -> List<Extent> { areas.map(area => area.extent()) }

fn in_a_column(sizes: [Extent]) -> List<Rect> {
  var y = 0
  sizes.map(size => {
    y += size.height
    Rect { x: 0, y: y - size.height, width: size.width, height: size.height }
  })
}

fn Layout.expect_to_hold(self, given: [Rect]) { expect_room(@areas, @sheet, [], sizes_of(given)) }

fn Layout.vacant_rows(self) -> Int {
  List
    .filled_by(@sheet.height, y => y)
    .count(y => { not @areas.any(area => area.y <= y < area.bottom()) })
}

test "a layout has the width that's asked for, and no vacant row" (drawn: Drawn, width: Width) {
  areas = without_overlaps(drawn.map(rect_of))
  found = at_width(areas, width) else panic("no layout")
  found.expect_to_hold(areas)
  expect found.sheet.width == width
  if areas.is_empty() { expect found.sheet.height == 1 } else { expect found.vacant_rows() == 0 }
  expect at_width(found.areas, width)?.sheet == found.sheet
}

test "areas of one size take the least height" (count: Count, a: Small, b: Small, width: Width) {
  areas = in_a_column(List.filled(count, Extent { width: a, height: b }))
  expect at_width(areas, width)?.sheet.height == count.ceil_div(width / a) * b
}

// These fill a square of 5 by 5 around its middle pixel, which repacking doesn't find.
fn pinwheel(top: Int) -> List<Rect> {
  [(0, top, 3, 2), (3, top, 2, 3), (2, top + 3, 3, 2), (0, top + 2, 2, 3)].map(rect_of)
}

test "an arrangement that repacking can't match is kept, without its vacant rows" {
  expect repacked(pinwheel(3), 5)?.sheet.height == 7
  expect at_width(pinwheel(3), 5)
    == Layout { sheet: Extent { width: 5, height: 5 }, areas: pinwheel(0) }
}

test "there's no layout if the sheet would be too tall" {
  areas = [0, 1].map(x => Rect { x, y: 0, width: 1, height: max_side })
  expect at_width(areas, 1) is none
}

fn Layout.vacant_columns(self) -> Int {
  List
    .filled_by(@sheet.width, x => x)
    .count(x => { not @areas.any(area => area.x <= x < area.right()) })
}

const vast = Extent { width: max_side, height: max_side }

test "a smaller layout has no vacant row or column, and is never improved on" (
  drawn: Drawn,
  widths_in_use: List<Small>,
) {
  areas = without_overlaps(drawn.map(rect_of))
  found = smaller_than(vast, areas, widths_in_use.map(width => 2 * width)) else panic("no layout")
  found.expect_to_hold(areas)
  if areas.is_empty() {
    expect found.sheet == Extent { width: 1, height: 1 }
  } else {
    expect (found.vacant_rows(), found.vacant_columns()) == (0, 0)
  }

  expect smaller_than(found.sheet, found.areas, [found.sheet.width]) is none
}

test "a sheet that repacking can't match loses just its vacant rows and columns" {
  sheet = Extent { width: each(5, 6), height: each(6, 99) }
  var full = pinwheel(1)
  full.push(Rect { x: 2, y: 3, width: 1, height: 1 })
  expect smaller_than(sheet, full, [sheet.width])?.sheet == Extent { width: 5, height: 5 }
}

fn theme(icons: Int, padding: Int) -> List<Rect> {
  in_a_column([16, 22, 24, 32, 48, 64, 128].flat_map(side => {
    List.filled(icons, Extent { width: side + 2 * padding, height: side + 2 * padding })
  }))
}

type ThemeSize = Int where 200 <= it <= 260
type Padding = Int where 0 <= it <= 255

test "a theme ends 90% packed and squarish, even if its best widths are in use" (
  icons: ThemeSize,
  padding: Padding,
) {
  set_time_limit(120s)
  areas = theme(icons, padding)
  var in_use = List<Side>()
  for _ in 0..2 {
    Extent { width, height } = smaller_than(vast, areas, in_use)?.sheet else panic("no layout")
    expect 10 * areas.sum(area => area.width * area.height) >= 9 * width * height
    expect width <= 2 * height and height <= 2 * width and not in_use.has(width)
    in_use.push(width)
  }
}

test "a long sheet is kept if no other is smaller, and never made for a theme" {
  dots = in_a_column(List.filled(211, Extent { width: 1, height: 1 }))
  expect smaller_than(Extent { width: 1, height: each(211, 212) }, dots, []) is none
  expect smaller_than(vast, dots, [])?.sheet == Extent { width: 12, height: 18 }
}

test "one tall area doesn't leave the sheet mostly vacant" {
  sizes = List.filled(100, Extent { width: 10, height: 10 }) + [Extent { width: 10, height: 1000 }]
  expect finalists(in_a_column(sizes))[0].sheet == Extent { width: 20, height: 1000 }
}

test "refilling gives every area a place of its own within the bounds" (
  drawn: Drawn,
  cut: Spot,
  added: List<(Small, Small)>,
  width: Width,
  height: Width,
) {
  areas = without_overlaps(drawn.map(rect_of))
  staying = areas.first_items(cut)
  wanted = added.map(size => Extent { width: size.0, height: size.1 })
  sheet = Extent { width, height }
  if refilled(sheet, staying, areas[staying.size..], wanted) is some(found) {
    Layout { sheet, areas: found }.expect_to_hold(staying + in_a_column(wanted))
  } else {
    expect packing.pack_all(sheet, [], sizes_of(staying) + wanted) is none
  }
}

test "areas of the sizes that were freed need no more room, and move nothing" (
  drawn: Drawn,
  cut: Spot,
) {
  Layout { sheet, areas } = closed_up(without_overlaps(drawn.map(rect_of)))
  staying = areas.first_items(cut)
  freed = areas[staying.size..]
  found = refilled(sheet, staying, freed, sizes_of(freed)) else panic("no layout")
  expect found[..staying.size] == staying and Set.of(found) == Set.of(areas)
}

test "narrower bounds move just the areas that are outside them" {
  dots = [span(1, 1), span(2, 1)]
  expect refilled(Extent { width: 2, height: 2 }, dots, [], []) == [span(1, 1), span(0, 1)]
}

test "an arrangement that repacking can't match fits narrower bounds without its vacant column" {
  areas = pinwheel(0).map(area => Rect { ..area, x: area.x + 1 })
  expect refilled(Extent { width: 5, height: 5 }, areas[..3], areas[3..], sizes_of(areas[3..]))
    == pinwheel(0)
}

test "everything is repacked if the gaps are too small" {
  // .AA.
  expect refilled(row(4), [span(1, 2)], [], [row(2)]) == [span(2, 2), span(0, 2)]
  expect refilled(row(4), [span(1, 2)], [], [row(3)]) is none
}

test "areas that don't fit with the tallest first are tried in other orders" {
  sheet = Extent { width: 12, height: 13 }
  large =
    [(1, 6), (3, 7), (3, 7), (7, 3), (7, 4)].map(((width, height)) => Extent { width, height })
  sizes = large + List.filled(each(0, 59), Extent { width: 1, height: 1 })
  expect packing.pack_all(sheet, [], sizes) is none

  areas = refilled(sheet, [], [], sizes) else panic("no layout")
  Layout { sheet, areas }.expect_to_hold(in_a_column(sizes))
}
