// Atlases that tests of several subjects start from.
import server/scenarios { write_file }
import ../index { Index, Padding }
import ../pam { Picture }
import ../rect { Extent, Rect }
import ./tool { gray, ok, put, square }

// An icon of one size: its name, its picture's bytes, and that picture's place.
pub type Placed = (Text, Text, Rect)

pub fn dot_at(x: Int, y: Int) -> Rect { Rect { x, y, width: 1, height: 1 } }

// An icon of one pixel, whose bytes are all this letter.
pub fn dot(name: Str, letter: Str, x: Int, y: Int) -> Placed {
  (name, letter.repeat(4), dot_at(x, y))
}

// Writes an atlas that has just these icons, on a sheet that's otherwise transparent.
pub fn write_atlas(sheet: Extent, padding: Padding, icons: [Placed]) {
  var written = Index { ..Index(sheet, padding), generation: 3 }
  var pixels = List.filled(4 * sheet.pixel_count(), u8(0))
  for (name, bytes, place) in icons {
    digest = Picture { extent: place.extent(), pixels: copy bytes.bytes }.digest()
    written.pictures[digest] = place
    written.icons[name] = [digest]
    for y in 0..place.height {
      start = 4 * ((place.y + y) * sheet.width + place.x)
      pixels[start..start + 4 * place.width].copy_from(bytes.bytes.chunk(y, 4 * place.width))
    }
  }

  write_file("a/index.json", written.encode())
  write_file("a/sheet-{sheet.width}.rgba", pixels)
}

// Makes a sheet of 2 by 2 pixels that one icon fills.
pub fn fill_small_sheet() {
  _ = ok("init --width 2 --height 2 --padding 0")
  _ = put("pen", square(2, "a"))
}

// Leaves one pixel in use in each half of a sheet of 4 by 2, and writes an icon that needs a half.
pub fn fragment_sheet() {
  _ = ok("init --width 4 --height 2 --padding 0")
  for (name, letter) in [("pen", "a"), ("gap", "x"), ("ink", "b")] {
    _ = put(name, square(1, letter))
  }

  _ = ok("remove gap")
  expect ok("list") == "ink 1x1+2+0\npen 1x1+0+0\n"
  write_file("jar.pam", square(2, "c"))
}

pub const fragmented_reads: List<Text> = ["a export pen", "a export ink", "a export jar"]

// Leaves a block that needs every column of a sheet of 25 by 25, above two rows in which every
// other pixel is in use. Writes two bars of this length, which each need a step of moves.
pub fn need_two_steps(length: Int) {
  block = ("block", "#".repeat(25 * 23 * 4), Rect { x: 0, y: 0, width: 25, height: 23 })
  var icons: List<Placed> = [block]
  for y in 23..25 {
    for x in 1..25 by 2 {
      name = "{y}{x.zero_pad(2)}"
      icons.push((name, name, dot_at(x, y)))
    }
  }

  write_atlas(Extent { width: 25, height: 25 }, 0, icons)
  write_file("bar.pam", gray(length, 1, "B"))
  write_file("rod.pam", gray(length, 1, "R"))
}
