// Plans a few moves that open space on a fragmented sheet.
//
// A picture is only ever copied to an area that's vacant, so that its old pixels are there until
// the move has been committed. The area that it leaves can be used from the next step on.
import ./packing
import ./rect { Extent, Rect }
import ./windows

// A save that would need more moves than this enlarges the sheet, if it can.
const few_moves = 8

// An attempt at emptying a window costs a pass over the sheet for each height in it. So one with
// more heights than `few_moves` counts as several.
const max_attempts = 32

pub data Move { from: Rect, to: Rect }

pub fn paired(sources: [Rect], targets: [Rect]) -> List<Move> {
  List.filled_by(sources.size, i => Move { from: sources[i], to: targets[i] })
}

// Each of `steps` is one commit. After them, `areas` has a vacant area for each that was wanted.
pub data Plan { steps: List<List<Move>>, areas: List<Rect> }

// `held` has the areas that moving wouldn't free. Returns a plan with no steps if the gaps are
// large enough already, and none if it finds no plan.
pub fn plan(
  sheet: Extent,
  in_use: [Rect],
  held: [Rect],
  wanted: [Extent],
  max_moves: Int = few_moves,
) -> Plan? {
  pinned = Set.of(held)
  var movable = Set.of(in_use).difference(pinned)
  if not packing.has_enough_pixels(sheet, pinned.keys() + movable.keys(), wanted) { return none }

  var steps = List<List<Move>>(), places = List<Rect?>.filled(wanted.size, none)
  loop {
    found = packing.pack_rest(sheet, pinned.keys() + movable.keys(), wanted, places)
    left_out = List.filled_by(wanted.size, i => i).filter(i => found[i] is none)
    tallest = left_out.max_by(i => wanted[i].height)
      else return Plan { steps, areas: found.filter_map(area => area) }

    // Shorter ones choose again after the step, so that they don't stand in its way.
    for i, size in wanted {
      if size.height >= wanted[tallest].height { places[i] = found[i] }
    }

    fixed = pinned.keys() + places.filter_map(area => area)
    moves_left = max_moves - steps.sum(step => step.size)
    (opened, step) = try open_space(sheet, movable, fixed, wanted[tallest], moves_left)
    for move in step {
      _ = movable.swap_remove(move.from)
      movable.add(move.to)
    }

    places[tallest] = opened
    steps.push(step)
  }
}

// Returns an area, and the moves that empty it. It tries the windows with the least to move first.
fn open_space(
  sheet: Extent,
  movable: Set<Rect>,
  fixed: [Rect],
  wanted: Extent,
  moves_left: Int,
) -> (Rect, List<Move>)? {
  taken = (fixed + movable.keys()).sorted_by(area => area.y)
  var fits_no_gap: List<Extent> = [wanted], tried = Set<Rect>(), attempts = 0

  // Each search leaves out the windows that earlier attempts have shown to be hopeless.
  loop {
    stuck = fixed + movable.filter(area => is_too_large(area, fits_no_gap)).keys()
    loose = movable.filter(area => not is_too_large(area, fits_no_gap)).keys()
    candidates = windows.cheapest(sheet, loose, stuck, wanted, moves_left, max_attempts)
    if candidates.all(window => tried.has(window)) { return none }

    for window in candidates {
      occupants = taken.filter(area => area.overlaps(window)).sorted_by(area => area.x)
      if occupants.any(area => is_too_large(area, fits_no_gap)) or not tried.add(window) {
        continue
      }

      sizes = occupants.map(area => area.extent())
      if packing.pack_all(sheet, (copy taken) + [window], sizes) is some(targets) {
        return (window, paired(occupants, targets))
      }

      attempts += Set.of(sizes.map(size => size.height)).size.ceil_div(few_moves)
      if attempts >= max_attempts { return none }
      if sizes.max_by(size => size.pixel_count()) is some(largest)
          and packing.pack_all(sheet, taken, [largest]) is none {
        fits_no_gap.push(largest)
      }
    }
  }
}

fn is_too_large(area: Rect, fits_no_gap: [Extent]) -> Bool {
  fits_no_gap.any(size => area.extent().contains(size))
}
