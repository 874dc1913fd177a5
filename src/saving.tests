import io
import system { FakeDisk }
import ./atlas { Atlas }
import ./previewer { Hold }

with Fs, Disk, FileInfo, FileControl = FakeDisk.new()

// With so few names, sizes and shades, icons are often replaced and pictures often shared.
type Name = pen | ink | jar | cup | key | map
type Small = Int where 1 <= it <= 4
type Shade = Int where 1 <= it <= 3
type Thin = Int where 0 <= it <= 1
type Drawing = (Name, Small, Small, Shade, Bool)

type Step = save_one(Drawing) | save_two(Drawing, Drawing) | remove(Name) | hold | release_oldest
type Session = List<Step> where it.size <= 30

// The model of an atlas: each icon's pictures.
type Looks = Map<Text, List<Picture>>

// No byte is zero, and each says where in the picture it is.
fn picture_of(width: Int, height: Int, shade: Shade) -> Picture {
  pixels = List.filled_by(width * height * 4, i => u8(1 + (i + 50 * shade) % 255))
  Picture { extent: Extent { width, height }, pixels }
}

fn icon_of(drawing: Drawing) -> Icon {
  (name, width, height, shade, has_two_sizes) = drawing
  var sizes: List<Picture> = [picture_of(width, height, shade)]
  if has_two_sizes { sizes.push(picture_of(width + 1, height, shade)) }
  Icon { name: name.name, sizes }
}

// Reads the file as another program's previewer would, and checks the padding too.
fn looks_of(seen: Index) -> Looks {
  sheet = io.read("a/sheet-{seen.width}.rgba")
  var looks: Looks = Map()
  for name, digests in seen.icons {
    looks[name] = digests.map(digest => {
      place = seen.pictures[digest]
      var pixels = List<u8>()
      for y in place.y - seen.padding..place.y + place.height + seen.padding {
        for x in place.x - seen.padding..place.x + place.width + seen.padding {
          pixel = sheet.chunk(y * seen.width + x, 4)
          is_inside = 0 <= x - place.x < place.width and 0 <= y - place.y < place.height
          if is_inside { pixels.extend(pixel) } else { expect pixel == [0, 0, 0, 0] }
        }
      }

      Picture { extent: Extent { width: place.width, height: place.height }, pixels }
    })
  }

  looks
}

fn save_in_both(edit model: Looks, icons: [Icon]) {
  var writer = Saver.open(Atlas("a"))
  _ = save(edit writer, copy icons, 0s)
  for icon in icons { model[icon.name] = icon.sizes }
}

fn take_step(step: Step, edit model: Looks, edit holds: List<(Hold, Looks)>) {
  match step {
    :save_one(drawing) => save_in_both(edit model, [icon_of(drawing)])
    :save_two(a, b) => if a.0 != b.0 { save_in_both(edit model, [icon_of(a), icon_of(b)]) }
    :remove(name) => {
      var writer = Saver.open(Atlas("a"))
      expect remove(edit writer, [name.name]) == if model.has(name.name) { 1 } else { 0 }
      _ = model.swap_remove(name.name)
    }
    :hold => holds.push((previewer.hold(Atlas("a")), copy model))
    :release_oldest => if not holds.is_empty() { _ = holds.remove(0) }
  }
}

test "every index, current or held, shows the icons as they were saved" (
  steps: Session,
  padding: Thin,
) {
  Atlas("a").create(Index(Extent { width: 6, height: 6 }, padding))
  var model: Looks = Map(), holds = List<(Hold, Looks)>()
  for step in steps {
    take_step(step, edit model, edit holds)
    expect looks_of(index.decode(io.read("a/index.json"))) == model
    for (hold, looks) in holds { expect looks_of(hold.index) == looks }
  }

  // Once nothing is held, the sheet has each distinct picture once, and nothing else.
  holds.clear()
  writer = Saver.open(Atlas("a"))
  sheet_name = "sheet-{writer.current.width}.rgba"
  distinct = Set.of(model.values().flatten().map(picture => (picture.extent.width, picture.pixels)))
  expect io.list_names("a") == ["index.json", sheet_name]
  expect io.read("a/{sheet_name}").count(byte => byte != 0)
    == distinct.keys().sum(key => key.1.size)
}
