// Finds vacant areas on a sheet. An area is a picture's rectangle together with its padding.
import ./rect { Coordinate, Extent, Rect, Side }

// A strip across the sheet that slides down it. A tall one may cross most of the taken areas, so it
// keeps only their `outline`: how far down each column is taken, from left to right.
type Strip {
  top: Coordinate = 0,
  outline: List<Stretch>,
  height: Side,
  by_top: [Rect],
  entered: Size = 0,
}

// The columns from `left` up to the next stretch are taken as far down as `bottom`.
data Stretch { left: Int, bottom: Int }

// `by_top` has the taken areas, from top to bottom.
fn Strip.new(by_top: [Rect], height: Side) -> Strip {
  var strip = Strip { outline: [Stretch { left: 0, bottom: 0 }], height, by_top }
  strip.slide_to(0)
  strip
}

// Slides down until a column has come free, since no gap can widen before that. Returns false if
// none is taken.
fn Strip.slide(edit self) -> Bool {
  bottoms =
    @outline.filter_map(stretch => if stretch.bottom > @top { stretch.bottom } else { none })
  @slide_to(bottoms.min() else return false)
  true
}

fn Strip.slide_to(edit self, top: Coordinate) {
  @top = top
  while @by_top.get(@entered) is some(area) and area.y < top + @height {
    @add(area)
    @entered += 1
  }

  // This leaves each gap as one stretch.
  @outline.dedup_by(stretch => max(stretch.bottom, top))
}

fn Strip.add(edit self, area: Rect) {
  first = @split_at(area.x)
  past = @split_at(area.right())
  for edit stretch in @outline[first..past] { stretch.bottom = max(stretch.bottom, area.bottom()) }
}

// Makes a stretch begin at this column, and returns its position.
fn Strip.split_at(edit self, left: Int) -> Int {
  at = @outline.partition_point(stretch => stretch.left <= left)
  if @outline[at - 1].left == left { return at - 1 }
  @outline.insert(at, Stretch { left, bottom: @outline[at - 1].bottom })
  at
}

// Returns where each vacant stretch of the strip begins and ends.
fn Strip.gaps(self, sheet_width: Side) -> List<(Int, Int)> {
  var gaps = List<(Int, Int)>()
  for i, stretch in @outline {
    if stretch.bottom <= @top {
      gaps.push((stretch.left, @outline.get(i + 1)?.left else sheet_width))
    }
  }

  gaps
}

// Returns a vacant area for each of `wanted`, or none for one that fits in no gap. The tallest
// choose first, and each goes as high as it can.
pub fn pack(sheet: Extent, taken: [Rect], wanted: [Extent]) -> List<Rect?> {
  claim places_end_by(result, sheet.height)

  pack_rest(sheet, taken, wanted, List.filled(wanted.size, none))
}

// Like `pack`, but each of `wanted` that has an area in `places` keeps it.
pub fn pack_rest(sheet: Extent, taken: [Rect], wanted: [Extent], places: [Rect?]) -> List<Rect?> {
  claim if places_end_by(places, sheet.height) { places_end_by(result, sheet.height) }

  var found = copy places, by_top = taken + places.filter_map(area => area)
  order = List
    .filled_by(wanted.size, i => i)
    .filter(i => places[i] is none)
    .sorted_by(i => (-wanted[i].height, wanted[i].width))
  for same_height in order.chunks_by(i => wanted[i].height) {
    by_top.sort_by_int(area => area.y)
    for (i, area) in pack_one_height(sheet, by_top, wanted, copy same_height) {
      found[i] = area
      by_top.push(area)
    }
  }

  found
}

pub spec fn end_by(areas: [Rect], height: Int) -> Bool {
  every area in areas { area.bottom() <= height }
}

spec fn places_end_by(places: [Rect?], height: Int) -> Bool {
  every place in places {
    if place is some(area) { area.bottom() <= height }
  }
}

// Like `pack`, but returns none unless every one fits.
pub fn pack_all(sheet: Extent, taken: [Rect], wanted: [Extent]) -> List<Rect>? {
  claim if result is some(areas) { end_by(areas, sheet.height) }

  if_complete(pack(sheet, taken, wanted))
}

// Returns the areas, or none if any was left out.
pub fn if_complete(places: [Rect?]) -> List<Rect>? {
  areas = places.filter_map(area => area)
  if areas.size == places.size { areas } else { none }
}

// A quick test that any arrangement has to pass. No area may be in `taken` twice.
pub fn has_enough_pixels(sheet: Extent, taken: [Rect], wanted: [Extent]) -> Bool {
  taken.sum(area => i128(area.pixel_count())) + wanted.sum(extent => i128(extent.pixel_count()))
    <= sheet.pixel_count()
}

// Fills the gaps in one pass down the sheet. `waiting` has positions in `wanted`, narrowest first.
fn pack_one_height(
  sheet: Extent,
  by_top: [Rect],
  wanted: [Extent],
  take waiting: List<Int>,
) -> List<(Int, Rect)> {
  claim every pair in result { pair.1.bottom() <= sheet.height }

  height = wanted[waiting[0]].height
  var placed = List<(Int, Rect)>(), strip = Strip(by_top, height)
  while not waiting.is_empty() and strip.top + height <= sheet.height {
    for (left, right) in strip.gaps(sheet.width) {
      var x = left
      loop {
        fitting = waiting.partition_point(i => wanted[i].width <= right - x)
        if fitting == 0 { break }
        widest = waiting.remove(fitting - 1)
        area = Rect { x, y: strip.top, width: wanted[widest].width, height }
        placed.push((widest, area))
        strip.add(area)
        x = area.right()
      }
    }

    if not strip.slide() { break }
  }

  placed
}
