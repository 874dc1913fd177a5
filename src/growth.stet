// Chooses how much to enlarge a sheet. Nothing that's on it changes its place.
import ./packing
import ./rect { Extent, Rect, Side, max_side }

// A sheet's size, and a vacant area on it for each that was wanted.
pub data Room { sheet: Extent, areas: List<Rect> }

// Enlarges the sheet until all of `wanted` fit, or returns none if no sheet is large enough.
pub fn enlarge_to_fit(sheet: Extent, taken: [Rect], wanted: [Extent]) -> Room? {
  claim if result is some(room) { room.sheet.contains(sheet) }

  var larger = Extent {
    width: max(sheet.width, wanted.map(extent => extent.width).max() else 1),
    height: max(sheet.height, wanted.map(extent => extent.height).max() else 1),
  }

  loop {
    if packing.has_enough_pixels(larger, taken, wanted)
        and packing.pack_all(larger, taken, wanted) is some(areas) {
      return Room { sheet: larger, areas }
    }

    larger = try next_size(larger)
  }
}

// New rows only lengthen the file, while new columns mean copying every picture to another. So the
// sheet gets taller until it's twice as tall as it's wide.
fn next_size(sheet: Extent) -> Extent? {
  if sheet.height < min(2 * sheet.width, max_side) {
    Extent { ..sheet, height: a_quarter_more(sheet.height) }
  } else if sheet.width < max_side {
    Extent { ..sheet, width: a_quarter_more(sheet.width) }
  } else {
    none
  }
}

fn a_quarter_more(side: Side) -> Side { min(side + side.ceil_div(4), max_side) }
