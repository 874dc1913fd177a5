import random
import ./areas { expect_to_work, rect_of, row, span, without_overlaps }
import ./rect

type Spot = Int where 0 <= it <= 7
type Small = Int where 1 <= it <= 3
type Large = Int where 2 <= it <= 5

const square = Extent { width: 10, height: 10 }

test "nothing moves if a gap is large enough" {
  expect plan(row(4), [span(1, 1)], [], [row(2)]) == Plan { steps: [], areas: [span(2, 2)] }
}

test "the smallest picture that's in the way moves" {
  // .AA.B.
  expect plan(row(6), [span(1, 2), span(4, 1)], [], [row(3)])
    == Plan { steps: [[Move { from: span(4, 1), to: span(0, 1) }]], areas: [span(3, 3)] }
}

test "a picture that a previewer holds stays where it is" {
  // .A.B.
  in_use = [span(1, 1), span(3, 1)]
  expect plan(row(5), in_use, [span(1, 1)], [row(3)])?.areas == [span(2, 3)]
  expect plan(row(5), in_use, in_use, [row(3)]) is none
}

test "a picture doesn't slide over its own pixels" {
  // .AA.
  expect plan(row(4), [span(1, 2)], [], [row(2)]) is none
}

test "a plan has at most eight moves" {
  // Every other pixel is in use, so a window of 2n pixels has n occupants.
  in_use = List.filled_by(40, i => span(2 * i + 1, 1))
  expect plan(row(80), in_use, [], [row(17)])?.steps.map(step => step.size) == [8]
  expect plan(row(80), in_use, [], [row(18)]) is none
  expect plan(row(80), in_use, [], [row(9), row(9)])?.steps.map(step => step.size) == [4, 4]
  expect plan(row(80), in_use, [], [row(9), row(9), row(3)]) is none
}

test "every step of a plan writes only to vacant areas" (
  drawn: [(Spot, Spot, Small, Small); 16],
  held_count: Small,
  first: (Large, Large),
  more: [(Small, Small)],
) {
  in_use = without_overlaps(drawn.map(rect_of))
  held = in_use.first_items(held_count - 1)
  var wanted: List<Extent> = [Extent { width: first.0, height: first.1 }]
  for (width, height) in more.first_items(3) { wanted.push(Extent { width, height }) }
  planned = plan(square, in_use, held, wanted) else return
  expect_to_work(planned, square, in_use, held, wanted)
}

// Tries every position, and returns the fewest dots under one that's clear of the held areas.
fn fewest_in_the_way(dots: [Rect], held: [Rect], wanted: Extent) -> Int? {
  var counts = List<Int>()
  for y in 0..=10 - wanted.height {
    for x in 0..=10 - wanted.width {
      window = Rect { x, y, width: wanted.width, height: wanted.height }
      if held.any(area => area.overlaps(window)) { continue }
      counts.push(dots.count(dot => dot.overlaps(window)))
    }
  }

  counts.min()
}

type Percent = Int where 10 <= it <= 80

test "a plan is found wherever eight dots or fewer are in the way, and moves the fewest" (
  seed: u8,
  density: Percent,
  drawn: [(Spot, Spot, Small, Small); 2],
  width: Large,
  height: Large,
) {
  held = without_overlaps(drawn.map(rect_of))
  var dots = List<Rect>(), rng = random.new(seed)
  for at in 0..100 {
    dot = Rect { x: at % 10, y: at / 10, width: 1, height: 1 }
    if rng.below(100) < density and not held.any(area => area.overlaps(dot)) { dots.push(dot) }
  }

  wanted = Extent { width, height }
  planned = plan(square, dots, held, [wanted])
  has_room = rect.pixels_in(held + dots) + width * height <= 100
  if has_room and fewest_in_the_way(dots, held, wanted) is some(fewest) and fewest <= 8 {
    expect planned?.steps.flatten().size == fewest
  } else {
    expect planned is none
  }
}
