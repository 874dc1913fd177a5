// Helpers for the tests of the planners: making areas, and checking where they were put.
import ./moves { Plan }
import ./rect { Extent, Rect }

// A sheet or a size that's one row of pixels, and an area on such a sheet.
pub fn row(width: Int) -> Extent { Extent { width, height: 1 } }
pub fn span(x: Int, width: Int) -> Rect { Rect { x, y: 0, width, height: 1 } }

// Each test draws these from ranges of its own.
pub fn rect_of(drawn: (Int, Int, Int, Int)) -> Rect {
  (x, y, width, height) = drawn
  Rect { x, y, width, height }
}

// Leaves out each area that would overlap an earlier one.
pub fn without_overlaps(areas: [Rect]) -> List<Rect> {
  var apart = List<Rect>()
  for area in areas {
    if not apart.any(other => other.overlaps(area)) { apart.push(area) }
  }

  apart
}

pub fn is_vacant(area: Rect, sheet: Extent, taken: [Rect]) -> Bool {
  area.right() <= sheet.width
    and area.bottom() <= sheet.height
    and not taken.any(other => other.overlaps(area))
}

// Expects an area for each of `wanted`, in order, that's vacant and apart from the others.
pub fn expect_room(areas: [Rect], sheet: Extent, taken: [Rect], wanted: [Extent]) {
  expect areas.map(area => area.extent()) == wanted
  for i, area in areas { expect is_vacant(area, sheet, taken + areas[..i]) }
}

// Replays a plan. Each step has to write only to vacant areas, and move nothing that's held, and
// together they have to leave the room that was wanted.
pub fn expect_to_work(
  plan: Plan,
  sheet: Extent,
  take in_use: List<Rect>,
  held: [Rect],
  wanted: [Extent],
) {
  for step in plan.steps {
    (sources, targets) = (step.map(move => move.from), step.map(move => move.to))
    expect sources.all(area => in_use.has(area) and not held.has(area))
    expect_room(targets, sheet, in_use + held, sources.map(area => area.extent()))
    in_use.retain(area => not sources.has(area))
    in_use.extend(targets)
  }

  expect_room(plan.areas, sheet, in_use + held, wanted)
}
