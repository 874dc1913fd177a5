// Finds vacant areas on a sheet. An area is a picture's rectangle together with its padding.
import ./rect { Coordinate, Extent, Rect, Side }

// A strip across the sheet that slides down it. `crossing` has the taken areas that reach into the
// strip, from left to right.
pub type Strip {
  pub readonly top: Coordinate = 0,
  pub readonly crossing: List<Rect> = [],
  height: Side,
  by_top: [Rect],
  entered: Size = 0,
}

// `by_top` has the taken areas, from top to bottom.
pub fn Strip.new(by_top: [Rect], height: Side) -> Strip {
  var strip = Strip { height, by_top }
  strip.slide_to(0)
  strip
}

// Slides down until an area has left the strip, since no gap can widen before that. Returns false
// if there's none to leave.
pub fn Strip.slide(edit self) -> Bool {
  leaving = @crossing.min_by(area => area.bottom()) else return false
  @slide_to(leaving.bottom())
  true
}

fn Strip.slide_to(edit self, top: Coordinate) {
  @top = top
  while @by_top.get(@entered) is some(area) and area.y < top + @height {
    @crossing.push(area)
    @entered += 1
  }

  @crossing.retain(area => area.bottom() > top)

  // Most of the sheet may enter a tall strip at once, which is too much to insert one by one.
  @crossing.sort_by(area => area.x)
}

fn Strip.add(edit self, area: Rect) {
  at = @crossing.partition_point(other => other.x <= area.x)
  @crossing.insert(at, area)
}

// Returns where each vacant stretch of the strip begins and ends.
fn Strip.gaps(self, sheet_width: Side) -> List<(Int, Int)> {
  var gaps = List<(Int, Int)>(), left = 0
  for area in @crossing {
    if area.x > left { gaps.push((left, area.x)) }
    left = max(left, area.right())
  }

  if sheet_width > left { gaps.push((left, sheet_width)) }
  gaps
}

// Returns a vacant area for each of `wanted`, or none for one that fits in no gap. The tallest
// choose first, and each goes as high as it can.
pub fn pack(sheet: Extent, taken: [Rect], wanted: [Extent]) -> List<Rect?> {
  claim every spot in result {
    if spot is some(area) { area.bottom() <= sheet.height }
  }

  var found = List<Rect?>.filled(wanted.size, none), by_top = copy taken
  order = List.filled_by(wanted.size, i => i).sorted_by(i => (-wanted[i].height, wanted[i].width))
  for same_height in order.chunks_by(i => wanted[i].height) {
    by_top.sort_by_int(area => area.y)
    for (i, area) in pack_one_height(sheet, by_top, wanted, copy same_height) {
      found[i] = area
      by_top.push(area)
    }
  }

  found
}

pub spec fn end_by(areas: [Rect], height: Int) -> Bool {
  every area in areas { area.bottom() <= height }
}

// Like `pack`, but returns none unless every one fits.
pub fn pack_all(sheet: Extent, taken: [Rect], wanted: [Extent]) -> List<Rect>? {
  claim if result is some(areas) { end_by(areas, sheet.height) }

  areas = pack(sheet, taken, wanted).filter_map(area => area)
  if areas.size == wanted.size { areas } else { none }
}

// A quick test that any arrangement has to pass. No area may be in `taken` twice.
pub fn has_enough_pixels(sheet: Extent, taken: [Rect], wanted: [Extent]) -> Bool {
  taken.sum(area => i128(area.pixel_count())) + wanted.sum(extent => i128(extent.pixel_count()))
    <= sheet.pixel_count()
}

// Fills the gaps in one pass down the sheet. `waiting` has positions in `wanted`, narrowest first.
fn pack_one_height(
  sheet: Extent,
  by_top: [Rect],
  wanted: [Extent],
  take waiting: List<Int>,
) -> List<(Int, Rect)> {
  claim every pair in result { pair.1.bottom() <= sheet.height }

  height = wanted[waiting[0]].height
  var placed = List<(Int, Rect)>(), strip = Strip(by_top, height)
  while not waiting.is_empty() and strip.top + height <= sheet.height {
    for (left, right) in strip.gaps(sheet.width) {
      var x = left
      loop {
        fitting = waiting.partition_point(i => wanted[i].width <= right - x)
        if fitting == 0 { break }
        widest = waiting.remove(fitting - 1)
        area = Rect { x, y: strip.top, width: wanted[widest].width, height }
        placed.push((widest, area))
        strip.add(area)
        x = area.right()
      }
    }

    if not strip.slide() { break }
  }

  placed
}
