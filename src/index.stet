// The index: which pictures each icon has, and where each picture is on the sheet.
import json { Json }
import ./rect { Extent, Rect, Side }

// The SHA-256, in hex, of a picture as a PAM file. Identical pictures have the same one.
pub type Digest = Text

// The width of the transparent border around each picture.
pub type Padding = Int where 0 <= it <= 255

// `generation` goes up by one each time that the index is replaced.
pub data Index {
  generation: Size,
  width: Side,
  height: Side,
  padding: Padding,
  pictures: Map<Digest, Rect>,
  icons: Map<Text, List<Digest>>,
}

pub Index is Json { is_saved = true }

pub type Unreadable { reason: Text }

pub Unreadable is Shown {
  fn text(self) -> Text { @reason }
}

pub fn Index.new(sheet: Extent, padding: Padding) -> Index {
  Index {
    generation: 0,
    width: sheet.width,
    height: sheet.height,
    padding,
    pictures: Map(),
    icons: Map(),
  }
}

pub fn Index.extent(self) -> Extent { Extent { width: @width, height: @height } }

// Returns a picture's rectangle together with its padding.
pub fn Index.area_of(self, place: Rect) -> Rect {
  Rect {
    x: place.x - @padding,
    y: place.y - @padding,
    width: place.width + 2 * @padding,
    height: place.height + 2 * @padding,
  }
}

// Returns the size of the area that a picture needs, or none if no sheet could be that large.
pub fn Index.with_padding(self, picture: Extent) -> Extent? {
  width = try Side.of(picture.width + 2 * @padding)
  height = try Side.of(picture.height + 2 * @padding)
  Extent { width, height }
}

// The reverse of `area_of`. The picture keeps its size, whatever area was planned for it.
pub fn Index.place_in(self, area: Rect, picture: Extent) -> Rect {
  Rect { x: area.x + @padding, y: area.y + @padding, width: picture.width, height: picture.height }
}

pub fn Index.areas(self) -> List<Rect> {
  claim has_areas_of(result, self)

  @pictures.values().map(place => @area_of(place))
}

// The reverse of `areas`: the pictures take these, in order, on a sheet of this size.
pub fn Index.rearranged(self, sheet: Extent, areas: [Rect]) -> Index {
  claim result.extent() == sheet and result.padding == @padding
  claim identical(result.icons, @icons)
  claim every digest: Text {
    result.pictures.get(digest)?.extent() == @pictures.get(digest)?.extent()
  }

  var after = Index { ..self, width: sheet.width, height: sheet.height }, placed = 0
  for digest, place in @pictures {
    after.pictures[digest] = @place_in(areas[placed], place.extent())
    placed += 1
  }

  after
}

// Whether the list has the area of each picture in the index.
pub spec fn has_areas_of(areas: [Rect], index: Index) -> Bool {
  every _, place in index.pictures {
    any area in areas { is_area_of(area, place, index.padding) }
  }
}

pub spec fn is_area_of(area: Rect, place: Rect, padding: Padding) -> Bool {
  area.x == place.x - padding
    and area.width == place.width + 2 * padding
    and area.y == place.y - padding
    and area.height == place.height + 2 * padding
}

// Each of these icons gets just the sizes that it's given here, and none that it had before.
pub fn Index.set_icons(edit self, changed: Map<Text, List<Digest>>) {
  claim every name: Text {
    @icons.get(name) == if changed.has(name) { changed.get(name) } else { (old @icons).get(name) }
  }

  for name, digests in changed { @icons[name] = digests }
  @forget_unused_pictures()
}

pub fn Index.remove_icons(edit self, names: Set<Text>) {
  claim every name: Text {
    @icons.get(name) == if names.has(name) { none } else { (old @icons).get(name) }
  }

  @icons.retain((name, _) => not names.has(name))
  @forget_unused_pictures()
}

fn Index.forget_unused_pictures(edit self) {
  used = Set.of(@icons.values().flatten())
  @pictures.retain((digest, _) => used.has(digest))
}

pub fn decode(saved: [u8]) -> Index {
  claim if succeeds { is_sound(result) }

  index = json.decode_saved<Index>(saved) catch e { fail Unreadable { reason: "{e}" } }
  if not index.passes_checks() {
    fail Unreadable { reason: "its rectangles aren't a valid layout" }
  }

  index
}

pub fn Index.encode(self) -> Text {
  proved require is_sound(self)

  json.encode(self) + "\n"
}

// Every picture that an icon names has a place, and each place, with its padding, is on the sheet
// and apart from all the others.
pub spec fn is_sound(index: Index) -> Bool {
  (every _, digests in index.icons {
    every digest in digests { index.pictures.has(digest) }
  })
    and (every _, place in index.pictures { index.has_on_sheet(place) })
    and every first, a in index.pictures {
      every second, b in index.pictures { first == second or are_apart(a, b, index.padding) }
    }
}

// Says what `is_sound` means for the pixels, without the arithmetic that the checks share with it.
pub proof fn no_pixel_is_shared(index: Index, first: Digest, second: Digest, x: Int, y: Int) {
  require is_sound(index)
  claim if index.pictures.get(first) is some(a) and rect.covers(a, index.padding, x, y) {
    0 <= x < index.width and 0 <= y < index.height
  }

  claim if first != second
      and index.pictures.get(first) is some(a)
      and index.pictures.get(second) is some(b) {
    not (rect.covers(a, index.padding, x, y) and rect.covers(b, index.padding, x, y))
  }
}

pub fn Index.passes_checks(self) -> Bool {
  claim result == is_sound(self)

  @icons.all((_, digests) => digests.all(digest => @pictures.has(digest)))
    and @pictures.all((_, place) => @has_on_sheet(place))
    and all_are_apart(@pictures.values().sorted_by(place => place.y), @padding)
}

fn Index.has_on_sheet(self, place: Rect) -> Bool {
  @padding <= place.x
    and place.right() + @padding <= @width
    and @padding <= place.y
    and place.bottom() + @padding <= @height
}

fn are_apart(a: Rect, b: Rect, padding: Padding) -> Bool {
  gap = 2 * padding
  a.right() + gap <= b.x
    or b.right() + gap <= a.x
    or a.bottom() + gap <= b.y
    or b.bottom() + gap <= a.y
}

// Since the places are sorted by their tops, each is compared only with those beside it.
fn all_are_apart(places: [Rect], padding: Padding) -> Bool {
  proved require every i in 0..places.size {
    every j in i..places.size { places[i].y <= places[j].y }
  }

  claim result == every i in 0..places.size {
    every j in i + 1..places.size { are_apart(places[i], places[j], padding) }
  }

  for i, upper in places {
    for j in i + 1..places.size {
      if places[j].y >= upper.bottom() + 2 * padding { break }
      if not are_apart(upper, places[j], padding) { return false }
    }
  }

  true
}
