type Spot = Int where 0 <= it <= 12
type Small = Int where 1 <= it <= 4
type Thin = Int where 0 <= it <= 1

fn index_of(places: [Rect], padding: Padding) -> Index {
  var index = Index.new(Extent { width: 14, height: 14 }, padding)
  for i, place in places { index.pictures["{i}"] = place }
  index
}

// Paints each place and its padding, a pixel at a time.
fn paints_cleanly(places: [Rect], padding: Padding) -> Bool {
  var painted = Set<(Int, Int)>()
  for place in places {
    for y in place.y - padding..place.y + place.height + padding {
      for x in place.x - padding..place.x + place.width + padding {
        if not (0 <= x < 14 and 0 <= y < 14) or not painted.add((x, y)) { return false }
      }
    }
  }

  true
}

test "the checks agree with painting the sheet" (
  drawn: [(Spot, Spot, Small, Small)],
  padding: Thin,
) {
  var places = List<Rect>()
  for (x, y, width, height) in drawn {
    places.push(Rect { x, y, width, height })
    is_clean = paints_cleanly(places, padding)
    expect index_of(places, padding).passes_checks() == is_clean
    if not is_clean { _ = places.pop() }
  }
}

const saved = `{"generation":3,"width":8,"height":4,"padding":1,`
  + `"pictures":{"ab":{"x":1,"y":1,"width":2,"height":2},"cd":{"x":5,"y":1,"width":1,"height":1}},`
  + `"icons":{"pen":["cd","ab"]}}`

test "an index is one line of JSON" { expect decode(saved).encode() == saved + "\n" }

test "a damaged index is refused" {
  (from, to) = each(
    (`"x":5`, `"x":4`),  // The paddings overlap.
    (`"x":5`, `"x":7`),  // The padding leaves the sheet.
    (`"x":5`, `"x":9223372036854775807`),
    (`["cd"`, `["ef"`),
    (`"icons"`, `"newer":1,"icons"`),
    ("]}}", ""),
  )
  expect decode(saved.replace(from, to)) fails Unreadable { .. }
}

test "setting an icon drops the pictures that no icon has any more" {
  var index = decode(saved)
  index.set_icons(Map.of_pairs([("ink", ["ab"])]))
  expect index.pictures.keys() == ["ab", "cd"]
  index.set_icons(Map.of_pairs([("pen", ["ab"])]))
  expect index.pictures.keys() == ["ab"]
}
