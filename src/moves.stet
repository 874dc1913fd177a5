// Plans moves that open space on a fragmented sheet, for one wanted area at a time. A save first
// asks for a plan of a few moves, and `clearing.plan` asks for one of any number.
//
// A picture is only ever copied to an area that's vacant, so that its old pixels are there until
// the move has been committed. The area that it leaves can be used from the next step on.
import ./packing
import ./rect { Extent, Rect }
import ./windows

// A save that would need more moves than this enlarges the sheet, if it can.
const usual_max_moves = 8

// How many of the cheapest windows each search returns.
const windows_per_search = 32

// How many attempts at emptying a window may fail, before `open_space` gives up.
const max_attempts = 32

// An attempt costs a pass over the sheet for each height in its window. So one with more heights
// than this counts as several.
const heights_per_attempt = 8

pub data Move { from: Rect, to: Rect }

pub fn paired(sources: [Rect], targets: [Rect]) -> List<Move> {
  List.filled_by(sources.size, i => Move { from: sources[i], to: targets[i] })
}

// Each of `steps` is one commit. After them, `areas` has a vacant area for each that was wanted.
pub data Plan { steps: List<List<Move>>, areas: List<Rect> }

// `held` has the areas that moving wouldn't free. Returns a plan with no steps if the gaps are
// large enough already, and none if it finds no plan.
pub fn plan(
  sheet: Extent,
  in_use: [Rect],
  held: [Rect],
  wanted: [Extent],
  max_moves: Int = usual_max_moves,
) -> Plan? {
  pinned = Set.of(held)
  var movable = Set.of(in_use).difference(pinned)
  if not packing.has_enough_pixels(sheet, pinned.keys() + movable.keys(), wanted) { return none }

  var steps = List<List<Move>>(), places = List<Rect?>.filled(wanted.size, none)
  loop {
    found = packing.pack_rest(sheet, pinned.keys() + movable.keys(), wanted, places)
    left_out = List.filled_by(wanted.size, i => i).filter(i => found[i] is none)
    tallest = left_out.max_by(i => wanted[i].height)
      else return Plan { steps, areas: found.filter_map(area => area) }

    // Shorter ones choose again after the step, so that they don't stand in its way.
    for i, size in wanted {
      if size.height >= wanted[tallest].height { places[i] = found[i] }
    }

    fixed = pinned.keys() + places.filter_map(area => area)
    moves_left = max_moves - steps.sum(step => step.size)
    (opened, step) = try open_space(sheet, movable, fixed, wanted[tallest], moves_left)
    for move in step {
      _ = movable.swap_remove(move.from)
      movable.add(move.to)
    }

    places[tallest] = opened
    steps.push(step)
  }
}

// Returns an area, and the moves that empty it. It tries the windows with the least to move first.
fn open_space(
  sheet: Extent,
  movable: Set<Rect>,
  fixed: [Rect],
  wanted: Extent,
  moves_left: Int,
) -> (Rect, List<Move>)? {
  taken = (fixed + movable.keys()).sorted_by(area => area.y)
  var fits_no_gap: List<Extent> = [wanted], tried = Set<Rect>(), attempts = 0

  // Each search leaves out the windows that earlier attempts have shown to be hopeless.
  loop {
    immovable = fixed + movable.filter(area => is_too_large(area, fits_no_gap)).keys()
    loose = movable.filter(area => not is_too_large(area, fits_no_gap)).keys()
    candidates = windows.cheapest(sheet, loose, immovable, wanted, moves_left, windows_per_search)
    if candidates.all(window => tried.has(window)) { return none }

    for window in candidates {
      occupants = taken.filter(area => area.overlaps(window)).sorted_by(area => area.x)
      if occupants.any(area => is_too_large(area, fits_no_gap)) or not tried.add(window) {
        continue
      }

      sizes = occupants.map(area => area.extent())
      if packing.pack_all(sheet, (copy taken) + [window], sizes) is some(targets) {
        return (window, paired(occupants, targets))
      }

      attempts += Set.of(sizes.map(size => size.height)).size.ceil_div(heights_per_attempt)
      if attempts >= max_attempts { return none }
      if sizes.max_by(size => size.pixel_count()) is some(largest)
          and packing.pack_all(sheet, taken, [largest]) is none {
        fits_no_gap.push(largest)
      }
    }
  }
}

fn is_too_large(area: Rect, fits_no_gap: [Extent]) -> Bool {
  fits_no_gap.any(size => area.extent().contains(size))
}
