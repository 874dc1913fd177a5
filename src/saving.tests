import io
import system { FakeDisk }
import ./atlas { Atlas }
import ./previewer { Hold }

with Fs, Disk, FileInfo, FileControl = FakeDisk.new()

// With so few names, sizes and shades, icons are often replaced and pictures often shared.
type Name = pen | ink | jar | cup | key | map
type Small = Int where 1 <= it <= 4
type Shade = Int where 1 <= it <= 3
type Thin = Int where 0 <= it <= 1
type Drawing = (Name, Small, Small, Shade, Bool)

type Step = save_one(Drawing) | save_two(Drawing, Drawing) | remove(Name) | hold | release_oldest
type Session = List<Step> where it.size <= 30

// The model of an atlas: each icon's pictures.
type Looks = Map<Text, List<Picture>>

// No byte is zero, and each says where in the picture it is.
fn picture_of(width: Int, height: Int, shade: Shade) -> Picture {
  pixels = List.filled_by(width * height * 4, i => u8(1 + (i + 50 * shade) % 255))
  Picture { extent: Extent { width, height }, pixels }
}

fn icon_of(drawing: Drawing) -> Icon {
  (name, width, height, shade, has_two_sizes) = drawing
  var sizes: List<Picture> = [picture_of(width, height, shade)]
  if has_two_sizes { sizes.push(picture_of(width + 1, height, shade)) }
  Icon { name: name.name, sizes }
}

// Reads the file as another program's previewer would, and checks the padding too.
fn looks_of(seen: Index) -> Looks {
  sheet = io.read("a/sheet-{seen.width}.rgba")
  var looks: Looks = Map()
  for name, digests in seen.icons {
    looks[name] = digests.map(digest => {
      place = seen.pictures[digest]
      var pixels = List<u8>()
      for y in place.y - seen.padding..place.y + place.height + seen.padding {
        for x in place.x - seen.padding..place.x + place.width + seen.padding {
          pixel = sheet.chunk(y * seen.width + x, 4)
          is_inside = 0 <= x - place.x < place.width and 0 <= y - place.y < place.height
          if is_inside { pixels.extend(pixel) } else { expect pixel == [0, 0, 0, 0] }
        }
      }

      Picture { extent: Extent { width: place.width, height: place.height }, pixels }
    })
  }

  looks
}

fn save_in_both(edit model: Looks, icons: [Icon]) {
  var writer = Saver.open(Atlas("a"))
  _ = save(edit writer, copy icons, 0s)
  for icon in icons { model[icon.name] = icon.sizes }
}

fn remove_in_both(edit model: Looks, name: Str) {
  var writer = Saver.open(Atlas("a"))
  expect remove(edit writer, [name]) == if model.has(name) { 1 } else { 0 }
  _ = model.swap_remove(name)
}

fn current_looks() -> Looks { looks_of(index.decode(io.read("a/index.json"))) }

// With nothing held, the next saver leaves each distinct picture once, and nothing else.
fn expect_tidy(model: Looks) {
  writer = Saver.open(Atlas("a"))
  expect current_looks() == model

  sheet_name = "sheet-{writer.current.width}.rgba"
  expect io.list_names("a") == ["index.json", sheet_name]

  sheet = io.read("a/{sheet_name}")
  distinct = Set.of(model.values().flatten().map(picture => (picture.extent.width, picture.pixels)))
  expect sheet.size == writer.current.width * writer.current.height * 4
  expect sheet.count(byte => byte != 0) == distinct.keys().sum(key => key.1.size)
}

fn take_step(step: Step, edit model: Looks, edit holds: List<(Hold, Looks)>) {
  match step {
    :save_one(drawing) => save_in_both(edit model, [icon_of(drawing)])
    :save_two(a, b) => if a.0 != b.0 { save_in_both(edit model, [icon_of(a), icon_of(b)]) }
    :remove(name) => remove_in_both(edit model, name.name)
    :hold => holds.push((previewer.hold(Atlas("a")), copy model))
    :release_oldest => if not holds.is_empty() { _ = holds.remove(0) }
  }
}

test "every index, current or held, shows the icons as they were saved" (
  steps: Session,
  padding: Thin,
) {
  Atlas("a").create(Index(Extent { width: 6, height: 6 }, padding))
  var model: Looks = Map(), holds = List<(Hold, Looks)>()
  for step in steps {
    take_step(step, edit model, edit holds)
    expect current_looks() == model
    for (hold, looks) in holds { expect looks_of(hold.index) == looks }
  }

  holds.clear()
  expect_tidy(model)
}

// Each way that a save finds room, and a picture that needs it on the sheet of `fragmented_atlas`.
table Way | width: Int | height: Int | moved: Int | sheet: Str {
  gap     | 1          | 2           | 0          | "4x2"
  move    | 2          | 2           | 1          | "4x2"
  taller  | 4          | 2           | 0          | "4x3"
  wider   | 5          | 1           | 0          | "5x2"
}

fn Way.icon(self) -> Icon {
  Icon { name: "jar", sizes: [picture_of(@width, @height, 3)] }
}

// Leaves one pixel in use in each half of a sheet of 4 by 2.
fn fragmented_atlas(has_holes: Bool = false) -> Looks {
  Atlas("a").create(Index(Extent { width: 4, height: 2 }, 0))
  if has_holes {
    file = io.open_to_write("a/sheet-4.rgba")
    file.resize(0)
    file.resize(32)
  }

  var model: Looks = Map()
  save_in_both(edit model, [icon_of((:pen, 1, 1, 1, false))])
  save_in_both(edit model, [icon_of((:cup, 1, 1, 3, false))])
  save_in_both(edit model, [icon_of((:ink, 1, 1, 2, false))])
  remove_in_both(edit model, "cup")
  model
}

test "each way of finding room is taken" {
  _ = fragmented_atlas()
  way = each(Way.all)
  var writer = Saver.open(Atlas("a"))
  expect save(edit writer, [way.icon()], 0s).moved == way.moved
  expect writer.current.extent().text() == way.sheet
}

test "a save that a full disk stopped is cleared up while the disk is still full" {
  var model = fragmented_atlas(has_holes: each(true, false))
  way = each(Way.all)

  // The disk fills at every few bytes of the draft, and of each row of pixels.
  room = 3 * each(0..=250)
  Fs.free_bytes = room
  save_in_both(edit model, [way.icon()]) catch io.Error { reason: :full, .. } {
    expect room < 750  // So no write was left out.
  }

  Fs.free_bytes = 0
  expect_tidy(model)

  Fs.free_bytes = 1000
  save_in_both(edit model, [way.icon()])
  expect_tidy(model)
}

// `check_all_or_nothing` tries too few ways of losing changes to keep a folder's later change and
// lose its earlier one, as when the index names a sheet whose own name wasn't synced.
test "whichever unsynced changes a power cut loses, a save is whole or hasn't happened" {
  var model = fragmented_atlas()
  icon = each(Way.all).icon()
  changes = each(0..=40)
  Disk.power_loss_after = changes
  save_in_both(edit model, [icon]) catch io.Error(_) {
    expect changes < 40  // So no change was left out.
  }

  Disk.restart(each(0..32))
  if current_looks().has(icon.name) { model[icon.name] = icon.sizes }
  expect_tidy(model)
}

test "a save that works after a failed one survives a power cut" {
  // The picture covers several blocks of the disk that nothing has been drawn in. It goes on a new
  // sheet, in rows that an earlier save added, in rows of its own, or on a wider sheet.
  (width, height) = each((64, 64), (64, 20), (64, 1), (8, 8))
  Atlas("a").create(Index(Extent { width, height }, 0))
  var model: Looks = Map()
  if height == 20 {
    save_in_both(edit model, [Icon { name: "ink", sizes: [picture_of(1, 64, 1)] }])
  }

  icon = Icon { name: "pen", sizes: [picture_of(60, 40, 2)] }
  changes = each(0..=70)
  Fs.failing_changes = [changes]
  save_in_both(edit model, [icon]) catch io.Error(_) {
    expect changes < 70  // So no change was left out.
  }

  Fs.failing_changes = []
  save_in_both(edit model, [icon])
  Disk.restart(0)
  expect current_looks() == model
}
