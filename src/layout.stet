// Lays out all of a sheet's areas again, as tightly as it can.
import ./packing
import ./rect { Extent, Rect, Side, max_side }

// A sheet's size, and the new place of each area, in the order that they were given.
pub data Layout { sheet: Extent, areas: List<Rect> }

// Returns the shortest layout that it finds for this width, or none if no sheet is tall enough.
pub fn at_width(areas: [Rect], width: Side) -> Layout? {
  claim if result is some(found) { found.sheet.width == width }

  closed = closed_up(areas)
  var best = repacked(areas, width)
  if closed.sheet.width <= width and closed.sheet.height < (best?.sheet.height else max_side + 1) {
    best = closed
  }

  (try best).with_width(width)
}

pub fn Layout.with_width(take self, width: Side) -> Layout {
  Layout { sheet: Extent { ..@sheet, width }, areas: @areas }
}

// Packs the areas into at most this width. The sheet's size depends only on their sizes.
fn repacked(areas: [Rect], max_width: Side) -> Layout? {
  room = Extent { width: max_width, height: max_side }
  closed_up(try packing.pack_all(room, [], areas.map(area => area.extent())))
}

// Keeps the arrangement, and takes out each row and column that's wholly vacant.
fn closed_up(areas: [Rect]) -> Layout {
  (lefts, width) = without_gaps(areas.map(area => (area.x, area.width)))
  (tops, height) = without_gaps(areas.map(area => (area.y, area.height)))
  Layout {
    sheet: Extent { width: max(width, 1), height: max(height, 1) },
    areas: List.filled_by(areas.size, i => Rect { ..areas[i], x: lefts[i], y: tops[i] }),
  }
}

// Each span is a start and a length. Returns their starts once the stretches that none of them
// covers are gone, and the length that's left.
fn without_gaps(spans: [(Int, Int)]) -> (List<Int>, Int) {
  var starts = List.filled(spans.size, 0), end = 0, removed = 0
  for i in List.filled_by(spans.size, i => i).sorted_by(i => spans[i].0) {
    (start, length) = spans[i]
    removed += max(start - end, 0)
    end = max(end, start + length)
    starts[i] = start - removed
  }

  (starts, end - removed)
}
