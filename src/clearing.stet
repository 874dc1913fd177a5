// Plans as many moves as it takes to make room on a sheet that can't grow or be replaced. As in any
// plan, a picture is only ever copied to an area that's vacant.
import ./kept { Kept }
import ./moves { Move, Plan }
import ./packing
import ./rect { Extent, Rect }

// Opening space for one area at a time moves the least, but each costs a search and a commit.
const max_one_at_a_time = 16

// Each round costs many passes over the sheet, and then a commit.
const max_rounds = 8

// `held` has the areas that moving wouldn't free. Returns none if it finds no plan.
pub fn plan(sheet: Extent, in_use: [Rect], held: [Rect], wanted: [Extent]) -> Plan? {
  fixed = Set.of(held)
  movable = in_use.filter(area => not fixed.has(area))
  if not packing.has_enough_pixels(sheet, fixed.keys() + movable, wanted) { return none }

  if wanted.size <= max_one_at_a_time
      and moves.plan(sheet, in_use, held, wanted, max_moves: in_use.size) is some(found) {
    return found
  }

  in_rounds(sheet, movable, fixed.keys(), wanted, round: 1)
}

// Places all of `wanted` at once. The areas that they displace are what the next round wants, and
// its moves come first, since those areas may displace others in turn.
fn in_rounds(
  sheet: Extent,
  take movable: List<Rect>,
  take fixed: List<Rect>,
  wanted: [Extent],
  round: Int,
) -> Plan? {
  var areas = Map<Int, Rect>(), leaving = List<Rect>()
  by_class = List.filled_by(wanted.size, i => i).sorted_by(i => -size_class(wanted[i]))
  for group in by_class.chunks_by(i => size_class(wanted[i])) {
    found = try packed_over(sheet, movable, fixed, group.map(i => wanted[i]))
    for k, i in group { areas[i] = found[k] }
    fixed.extend(found)

    chosen = Kept(found)
    leaving.append(movable.filter(area => chosen.overlaps(area)))
    movable.retain(area => not chosen.overlaps(area))
  }

  var steps = List<List<Move>>()
  if not leaving.is_empty() {
    sizes = leaving.map(area => area.extent())
    if round == max_rounds or (round > 1 and not is_easier(sizes, wanted)) { return none }
    earlier = try in_rounds(sheet, movable, fixed + leaving, sizes, round + 1)
    steps = earlier.steps + [moves.paired(leaving, earlier.areas)]
  }

  Plan { steps, areas: List.filled_by(wanted.size, i => areas[i]) }
}

// Packs `wanted` into the gaps, and those that are left out over ever larger areas of `movable`,
// since small ones are the likeliest to fit elsewhere.
fn packed_over(sheet: Extent, movable: [Rect], fixed: [Rect], wanted: [Extent]) -> List<Rect>? {
  var places = List<Rect?>.filled(wanted.size, none)
  for covered in Set.of([0] + movable.map(area => size_class(area.extent()))).keys().sorted() {
    taken = fixed + movable.filter(area => size_class(area.extent()) > covered)
    places = packing.pack_rest(sheet, taken, wanted, places)
    if packing.if_complete(places) is some(areas) { return areas }
  }

  none
}

// Whether these are smaller than the others, each or in all. On a sheet that's too tight, rounds
// stop getting easier, and more of them would only cost time.
fn is_easier(sizes: [Extent], others: [Extent]) -> Bool {
  (sizes.map(size_class).max() else 0) < (others.map(size_class).max() else 0)
    or sizes.sum(size => size.pixel_count()) < others.sum(size => size.pixel_count())
}

// This starts at 1, and goes up by one each time that the longest side doubles.
fn size_class(size: Extent) -> Int { max(size.width, size.height).bit_width() }
