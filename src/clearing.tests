import random
import ./areas { expect_to_work, row, span, without_overlaps }

type Percent = Int where 30 <= it <= 90
type Count = Int where 1 <= it <= 24

// Every other pixel of a row of 200.
fn dots() -> List<Rect> { List.filled_by(100, i => span(2 * i + 1, 1)) }

test "one large area takes the place with the least to move, however much that is" {
  in_use = dots().filter(dot => dot.x < 150 or dot.x % 4 == 1)
  expect plan(row(200), in_use, [], [row(51)])?.steps.map(step => step.size) == [13]
}

test "many areas get their places in one step" {
  expect plan(row(200), dots(), [], List.filled(20, row(4)))?.steps.map(step => step.size) == [40]
}

test "an area that's in the way, and fits no gap, has a place cleared for it first" {
  // ..AAA.H.b.H.H, where each H is held
  held = [span(6, 1), span(10, 1), span(12, 1)]
  expect plan(row(13), held + [span(2, 3), span(8, 1)], held, [row(6)]) == Plan {
    steps: [
      [Move { from: span(8, 1), to: span(11, 1) }],
      [Move { from: span(2, 3), to: span(7, 3) }],
    ],
    areas: [span(0, 6)],
  }
}

test "a plan writes only to vacant areas, moves nothing that's held, and leaves the room" (
  seed: u16,
  density: Percent,
  count: Count,
) {
  var rng = random.new(seed)
  var in_use = without_overlaps(List.filled_by(4 * density, _ => {
    (width, height) = (1 + rng.below(4), 1 + rng.below(4))
    Rect { x: rng.below(25 - width), y: rng.below(25 - height), width, height }
  }))

  // One of the held areas is no longer in use.
  held = copy in_use.first_items(1 + rng.below(4))
  _ = in_use.remove(0)
  longest = 3 + 12 / count
  wanted = List.filled_by(count, _ => {
    Extent { width: 1 + rng.below(longest), height: 1 + rng.below(longest) }
  })

  sheet = Extent { width: 24, height: 24 }
  planned = plan(sheet, in_use, held, wanted) else return
  expect_to_work(planned, sheet, in_use, held, wanted)
}
