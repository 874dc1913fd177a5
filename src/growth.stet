// Chooses how much to enlarge a sheet. Nothing that's on it changes its place.
import ./packing
import ./rect { Extent, Rect, Side }

// A sheet's size, and a vacant area on it for each that was wanted.
pub data Room { sheet: Extent, areas: List<Rect> }

// Enlarges the sheet until all of `wanted` fit, or returns none if a side would have to pass
// `limit`.
pub fn enlarge_to_fit(sheet: Extent, taken: [Rect], wanted: [Extent], limit: Side) -> Room? {
  claim if result is some(room) { room.sheet.contains(sheet) and room.sheet.is_within(limit) }

  var larger = Extent {
    width: max(sheet.width, wanted.map(extent => extent.width).max() else 1),
    height: max(sheet.height, wanted.map(extent => extent.height).max() else 1),
  }

  if not larger.is_within(limit) { return none }

  loop {
    if packing.has_enough_pixels(larger, taken, wanted)
        and packing.pack_all(larger, taken, wanted) is some(areas) {
      return Room { sheet: larger, areas }
    }

    larger = try next_size(larger, limit)
  }
}

// New rows only lengthen the file, while new columns mean copying every picture to another. So the
// sheet gets taller until it's twice as tall as it's wide, or as tall as it may be.
fn next_size(sheet: Extent, limit: Side) -> Extent? {
  if sheet.height < min(2 * sheet.width, limit) {
    Extent { ..sheet, height: a_quarter_more(sheet.height, limit) }
  } else if sheet.width < limit {
    Extent { ..sheet, width: a_quarter_more(sheet.width, limit) }
  } else {
    none
  }
}

fn a_quarter_more(side: Side, limit: Side) -> Side { min(side + side.ceil_div(4), limit) }
