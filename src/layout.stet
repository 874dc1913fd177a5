// Lays out all of a sheet's areas again, as tightly as it can, or within a given size.
import random
import ./packing
import ./rect { Extent, Rect, Side, max_side, pixels_in }

// With this many areas, a layout that `is_good` is preferred to a smaller one that isn't.
const theme_size = 200

// How many layouts count as equally compact, so that there's a choice of widths.
const max_finalists = 8

// How many of the largest areas are tried in other orders, and in how many orders at most.
const max_shuffled = 16
const max_orders = 1000

// A try at packing costs a pass over the areas for each height. This bounds the cost of a search.
const search_budget = 4_000_000

// A sheet's size, and the new place of each area, in the order that they were given.
pub data Layout { sheet: Extent, areas: List<Rect> }

// Returns the shortest layout that it finds for this width, or none if no sheet is tall enough.
pub fn at_width(areas: [Rect], width: Side) -> Layout? {
  claim if result is some(found) { found.sheet.width == width }

  closed = closed_up(areas)
  var best = repacked(areas, width)
  if closed.sheet.width <= width and closed.sheet.height < (best?.sheet.height else max_side + 1) {
    best = closed
  }

  var found = try best
  found.sheet.width = width
  found
}

// Returns a layout of less area than the sheet, if it finds one. It avoids the widths in use if
// another is about as good.
pub fn smaller_than(sheet: Extent, areas: [Rect], widths_in_use: [Side]) -> Layout? {
  claim if result is some(found) { found.sheet.pixel_count() < sheet.pixel_count() }

  closed = closed_up(areas)
  var choices = finalists(areas)

  // Any finalist may be what the last compaction chose, so repeating it has to leave that alone.
  if closed.sheet == sheet and choices.any(choice => choice.sheet == sheet) { return none }

  if choices.first() is some(best) and closed.beats(best) {
    choices.insert(0, closed)
    keep_near_first(edit choices)
  }

  choices.retain(choice => choice.sheet.pixel_count() < sheet.pixel_count())
  choices.first_where(choice => not widths_in_use.has(choice.sheet.width)) else choices.first()
}

// Returns an area within `bounds` for each of `staying`, and then for each of `wanted`, if it finds
// a way. Those that stay keep their places if they can, and the others take those of `freed`.
pub fn refilled(bounds: Extent, staying: [Rect], freed: [Rect], wanted: [Extent]) -> List<Rect>? {
  claim if result is some(areas) { packing.end_by(areas, bounds.height) }

  sizes = staying.map(area => area.extent()) + wanted
  if not sizes.all(size => bounds.contains(size)) { return none }

  var homes = List<Rect?>(), spare = freed.group_by(area => area.extent())
  for area in staying { homes.push(area) }

  // The packer might not find again how these fitted together.
  for size in wanted { homes.push(spare.get_or_insert(size, []).pop()) }

  if packed_around(bounds, homes, sizes) is some(areas) { return areas }

  if homes.all(home => home is not none) {
    closed = closed_up(homes.filter_map(home => home)).areas.map(area => some(area))
    if packed_around(bounds, closed, sizes) is some(areas) { return areas }
  }

  packed_around(bounds, List.filled(sizes.size, none), sizes)
    else packed_in_any_order(bounds, sizes)
}

// Taking the tallest first can leave no room for a wide one, so this lets the largest few choose in
// other orders. The seed is fixed, so that a search can be repeated.
fn packed_in_any_order(bounds: Extent, sizes: [Extent]) -> List<Rect>? {
  claim if result is some(areas) { packing.end_by(areas, bounds.height) }

  by_area = List.filled_by(sizes.size, i => i).sorted_by(i => -sizes[i].pixel_count())
  cost = sizes.size * Set.of(sizes.map(size => size.height)).size
  var rng = random.new(0)
  for attempt in 0..min(search_budget / cost, max_orders) {
    // The count varies, since a small one that chooses early may be in a large one's way.
    var largest = copy by_area.first_items(1 + attempt % max_shuffled)
    rng.shuffle(edit largest)

    var homes = List<Rect?>.filled(sizes.size, none), taken = List<Rect>()
    for i in largest {
      area = packing.pack(bounds, taken, [sizes[i]])[0] else break
      homes[i] = area
      taken.push(area)
    }

    if taken.size == largest.size and packed_around(bounds, homes, sizes) is some(areas) {
      return areas
    }
  }

  none
}

// Gives each size its home, if that's within `bounds`, and packs the others into the gaps.
fn packed_around(bounds: Extent, homes: [Rect?], sizes: [Extent]) -> List<Rect>? {
  claim if result is some(areas) { packing.end_by(areas, bounds.height) }

  if not packing.has_enough_pixels(bounds, [], sizes) { return none }

  places = homes.map(home => {
    area = try home
    if area.right() <= bounds.width and area.bottom() <= bounds.height { home } else { none }
  })

  packing.if_complete(packing.pack_rest(bounds, [], sizes, places))
}

fn Layout.beats(self, other: Layout) -> Bool {
  @sheet.pixel_count() < other.sheet.pixel_count()
    and (@areas.size < theme_size or @is_good() or not other.is_good())
}

// Returns the best layouts that repacking finds, in order. Their sheets depend only on the areas'
// sizes.
fn finalists(areas: [Rect]) -> List<Layout> {
  var found = widths_to_try(areas).filter_map(width => repacked(areas, width))
  if areas.size >= theme_size and found.any(layout => layout.is_good()) {
    found.retain(layout => layout.is_good())
  }

  found.sort_by(layout => {
    Extent { width, height } = layout.sheet
    (width * height, max(width, height), width)
  })

  found.dedup_by(layout => layout.sheet.width)
  found.truncate(max_finalists)
  keep_near_first(edit found)
  found
}

// Drops the layouts that are more than 5% larger than the first.
fn keep_near_first(edit layouts: List<Layout>) {
  least = layouts.first()?.sheet.pixel_count() else return
  layouts.retain(layout => layout.sheet.pixel_count() - least <= least / 20)
}

// Whether it's at least 90% packed, and neither side is more than twice the other.
fn Layout.is_good(self) -> Bool {
  10 * i128(pixels_in(@areas)) >= 9 * i128(@sheet.pixel_count())
    and max(@sheet.width, @sheet.height) <= 2 * min(@sheet.width, @sheet.height)
}

// From half to twice the width of a full square, or of a full sheet as tall as the tallest area.
fn widths_to_try(areas: [Rect]) -> List<Side> {
  widest = areas.map(area => area.width).max() else return [1]
  heights = Set.of(areas.map(area => area.height)).keys()
  pixels = pixels_in(areas)
  ideal = min(pixels.isqrt(), pixels / (heights.max() else 1))
  least = max(ideal / 2, widest)
  most = min(2 * max(ideal, widest), max_side)

  // A large sheet needs few tries, since little of it is near an edge.
  steps = (search_budget / areas.size / heights.size).clamp(8, 64)
  Set.of(List.filled_by(steps + 1, i => Side(least + (most - least) * i / steps))).keys()
}

// Packs the areas into at most this width. The sheet's size depends only on their sizes.
fn repacked(areas: [Rect], max_width: Side) -> Layout? {
  room = Extent { width: max_width, height: max_side }
  closed_up(try packing.pack_all(room, [], areas.map(area => area.extent())))
}

// Keeps the arrangement, and takes out each row and column that's wholly vacant.
fn closed_up(areas: [Rect]) -> Layout {
  (lefts, width) = without_gaps(areas.map(area => (area.x, area.width)))
  (tops, height) = without_gaps(areas.map(area => (area.y, area.height)))
  Layout {
    sheet: Extent { width: max(width, 1), height: max(height, 1) },
    areas: List.filled_by(areas.size, i => Rect { ..areas[i], x: lefts[i], y: tops[i] }),
  }
}

// Each span is a start and a length. Returns their starts once the stretches that none of them
// covers are gone, and the length that's left.
fn without_gaps(spans: [(Int, Int)]) -> (List<Int>, Int) {
  var starts = List.filled(spans.size, 0), end = 0, removed = 0
  for i in List.filled_by(spans.size, i => i).sorted_by(i => spans[i].0) {
    (start, length) = spans[i]
    removed += max(start - end, 0)
    end = max(end, start + length)
    starts[i] = start - removed
  }

  (starts, end - removed)
}
