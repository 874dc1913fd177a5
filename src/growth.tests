import ./areas { expect_room }
import ./rect { max_side }

type Small = Int where 1 <= it <= 40

fn square(side: Side) -> Extent { Extent { width: side, height: side } }

fn whole(sheet: Extent) -> Rect {
  Rect { x: 0, y: 0, width: sheet.width, height: sheet.height }
}

// The size that a full sheet grows to, for one more area.
fn grown(sheet: Extent, wanted: Extent, limit: Side = max_side) -> Extent? {
  enlarge_to_fit(sheet, [whole(sheet)], [wanted], limit)?.sheet
}

test "a sheet grows by a quarter, downward until it's twice as tall as it's wide" {
  expect grown(square(16), square(4)) == Extent { width: 16, height: 20 }
  expect grown(Extent { width: 16, height: 32 }, square(4)) == Extent { width: 20, height: 32 }
  expect grown(square(16), Extent { width: 99, height: 1 }) == Extent { width: 99, height: 20 }
}

test "a step stops at the limit, and a sheet that's that tall grows sideways" {
  expect grown(square(16), square(2), limit: 18) == Extent { width: 16, height: 18 }
  expect grown(Extent { width: 12, height: 18 }, square(2), limit: 18)
    == Extent { width: 15, height: 18 }
  expect grown(Extent { width: 16, height: 18 }, square(2), limit: 18) == square(18)
  expect grown(square(16), square(3), limit: 18) is none
}

test "a sheet doesn't grow for an area that's over the limit" {
  wanted = each(Extent { width: 19, height: 1 }, Extent { width: 1, height: 19 })
  expect grown(square(1), wanted, limit: 18) is none
}

test "the largest sheet can't grow" { expect grown(square(max_side), square(1)) is none }

test "there's always room in the end" (side: Small, sides: [(Small, Small)]) {
  wanted = sides.map(((width, height)) => Extent { width, height })
  taken = [whole(square(side))]
  room = enlarge_to_fit(square(side), taken, wanted, max_side) else panic("no room")
  expect_room(room.areas, room.sheet, taken, wanted)
}
