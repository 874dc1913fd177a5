// A model of the atlas in the folder a, and how to read the real one without the saver's help.
import io
import server/scenarios { main_host }
import ./icon { Icon }
import ./index { Index }
import ./pam { Picture }
import ./rect { Extent }
import ./saver { Saver }

// With so few names, sizes and shades, icons are often replaced and pictures often shared.
pub type Name = pen | ink | jar | cup | key | map
pub type Small = Int where 1 <= it <= 4
pub type Shade = Int where 1 <= it <= 3
pub type Drawing = (Name, Small, Small, Shade, Bool)

// The model of an atlas: each icon's pictures.
pub type Looks = Map<Text, List<Picture>>

// No byte is zero, and each says where in the picture it is.
pub fn picture_of(width: Int, height: Int, shade: Shade) -> Picture {
  pixels = List.filled_by(width * height * 4, i => u8(1 + (i + 50 * shade) % 255))
  Picture { extent: Extent { width, height }, pixels }
}

pub fn icon_of(drawing: Drawing) -> Icon {
  (name, width, height, shade, has_two_sizes) = drawing
  var sizes: List<Picture> = [picture_of(width, height, shade)]
  if has_two_sizes { sizes.push(picture_of(width + 1, height, shade)) }
  Icon { name: name.name, sizes }
}

// Reads the file as another program's previewer would, and checks the padding too.
pub fn looks_of(seen: Index) -> Looks {
  sheet = io.read("a/sheet-{seen.width}.rgba")
  expect sheet.size >= seen.width * seen.height * 4

  var looks: Looks = Map()
  for name, digests in seen.icons {
    looks[name] = digests.map(digest => {
      place = seen.pictures[digest]
      var pixels = List<u8>()
      for y in place.y - seen.padding..place.y + place.height + seen.padding {
        for x in place.x - seen.padding..place.x + place.width + seen.padding {
          pixel = sheet.chunk(y * seen.width + x, 4)
          is_inside = 0 <= x - place.x < place.width and 0 <= y - place.y < place.height
          if is_inside { pixels.extend(pixel) } else { expect pixel == [0, 0, 0, 0] }
        }
      }

      Picture { extent: Extent { width: place.width, height: place.height }, pixels }
    })
  }

  looks
}

pub fn current_looks() -> Looks { looks_of(index.decode(io.read("a/index.json"))) }

// The bytes in the current sheet beyond its index's size, and in any sheet that was never current.
pub fn surplus_bytes() -> Int {
  current = index.decode(io.read("a/index.json"))
  earlier_widths = io.list_names("a").filter_map(name => {
    if not name.starts_with("side-") { return none }
    side = index.decode(io.read("a/{name}")) catch index.Unreadable(_) { return none }
    if side.generation < current.generation { side.width } else { none }
  })

  sizes = io.list("a").filter_map(entry => {
    width = try entry.name.strip_prefix("sheet-")?.strip_suffix(".rgba")?.to_int()
    if width == current.width or not earlier_widths.has(width) { entry.stat.size } else { none }
  })

  sizes.sum() - current.width * current.height * 4
}

// With nothing held, the next saver leaves each distinct picture once, and nothing else.
pub fn expect_tidy(model: Looks, may_have_old_ink: Bool = false) {
  writer = Saver.open("a")
  expect current_looks() == model

  sheet_name = "sheet-{writer.current.width}.rgba"
  expect io.list_names("a") == ["index.json", sheet_name]

  sheet = io.read("a/{sheet_name}")
  distinct = Set.of(model.values().flatten().map(picture => (picture.extent.width, picture.pixels)))
  expect sheet.size == writer.current.width * writer.current.height * 4
  expect writer.kept_areas().size == distinct.size
  if not may_have_old_ink {
    expect sheet.count(byte => byte != 0) == distinct.keys().sum(key => key.1.size)
  }
}

// What the files in a folder hold.
pub fn files_in(folder: Path) -> List<(Text, List<u8>)> {
  io.list_names(folder).map(name => (name, io.read("{folder}/{name}")))
}

// Runs a function on the disk of a scenario's machine.
pub fn on_disk<R, E: Shown>(look: fn() -> R fails E) -> R {
  main_host().run_function(() => look() catch e { panic("a file operation failed: {e}") })
}
