// The sheet's file: RGBA pixels, row by row, with no header. It's changed in place while
// previewers read it, so every write says which areas have to be kept.
import file_details
import io
import ./kept { Kept }
import ./pam { Picture, bytes_per_pixel }
import ./rect { Coordinate, Extent, Rect, Side }

// On ext4, drawing was about 40% slower in rows that had been written a megabyte at a time.
const max_write_size = 1 << 16

pub type Sheet { pub readonly file: io.File, pub readonly width: Side }

pub fn Sheet.open_to_read(folder: io.Folder, name: Str, width: Side) -> Sheet {
  Sheet { file: folder.open(name), width }
}

pub fn Sheet.open_to_draw(folder: io.Folder, name: Str, width: Side) -> Sheet {
  // Another name may be another atlas's, whose index and holds can't be seen from here.
  claim before io.Folder.open_to_write(parent, opened, _, _, _) { is_unshared(parent, opened) }

  if file_details.metadata_in(folder, name) is some(file)
      and file.kind is :file
      and file.links > 1 {
    fail HardLinked { name }
  }

  Sheet { file: folder.open_to_write(name, create: false), width }
}

pub type HardLinked { name: Text }

pub HardLinked is Shown {
  fn text(self) -> Text {
    "{@name} has another hard link, so changing it could damage a copy; separate the two first"
  }
}

// Whether the name was looked up, and didn't lead to a file that has another.
spec fn is_unshared(folder: io.Folder, name: Str) -> Bool {
  any file_details.metadata_in(parent, looked_up) returned found {
    parent == folder
      and looked_up == name
      and if found is some(file) and file.kind is :file { file.links <= 1 }
  }
}

pub spec fn is_named(file: io.File, folder: io.Folder, name: Str) -> Bool {
  if folder.name_of(name) returns whole { file.name == whole }
}

// Whether this file was made here, under a name that was free.
pub spec fn is_new(file: io.File) -> Bool {
  any io.Folder.create_new(_, _, _, _, _) returned made { made == file }
}

// Whether a file was made under this name, and its folder was then synced.
pub spec fn has_durable_name(folder: io.Folder, name: Str) -> Bool {
  (any io.Folder.create_new(parent, made, _, _, _) returned _ { parent == folder and made == name })
    and after io.Folder.create_new(parent, _, _, _, _) returned _ {
      any io.Folder.sync(synced, below) returned _ { synced == parent and below == "" }
    }
}

// Makes a transparent sheet, with the permissions of the one that it replaces. Its name is durable,
// and the rest is after `flush`.
pub fn Sheet.create(folder: io.Folder, name: Str, extent: Extent, replacing: Str?) -> Sheet {
  claim before io.File.resize(file, _) { is_new(file) }
  claim before io.File.write_at(file, _, _) { is_new(file) }

  sheet = Sheet { file: folder.create_new(name, replacing), width: extent.width }
  sheet.add_rows(0, extent.height)
  folder.sync()
  sheet
}

// Makes the sheet taller.
pub fn Sheet.add_rows(self, old_height: Coordinate, height: Side) {
  claim before io.File.write_at(_, at, _) { at >= old_height * @width * 4 }

  @file.resize(@offset(0, height))
  @write_blank(@offset(0, old_height), @offset(0, height))
}

// New bytes are written out, so that the file has no holes. If a flush fails for a block that was a
// hole, the disk may never save that block, though later flushes work. Only cutting it off mends
// that, which `trim_to` does for new rows, and `restore` for its own.
fn Sheet.write_blank(self, start: Int, end: Int) {
  blank = List.filled(min(end - start, max_write_size), u8(0))
  for at in start..end by max_write_size { @file.write_at(at, blank.first_items(end - at)) }
}

// The ways in which a sheet can lack bytes that its index says it has.
pub table Shortfall | description: Str {
  shorter           | "is shorter than its index says"
  missing           | "is missing"
}

pub fn shortfall_of(found: read Sheet?, height: Side) -> Shortfall? {
  sheet = found else return :missing
  if sheet.file.size() < sheet.offset(0, height) { :shorter } else { none }
}

// Makes an empty file in place of a missing sheet, with the permissions of the file `like`.
pub fn Sheet.create_empty(folder: io.Folder, name: Str, width: Side, like: Str) -> Sheet {
  sheet = Sheet { file: folder.create_new(name, replacing: like), width }
  folder.sync()
  sheet
}

// If the sheet is short, adds transparent bytes up to this height, durably. The file grows only by
// being written, so that after a kill the next saver finds it still short, and carries on.
pub fn Sheet.restore(self, folder: io.Folder, name: Str, height: Side) {
  proved require is_named(@file, folder, name)

  // Every byte that survived stays as it is, and only zeros are added.
  claim before io.File.write_at(file, at, _) { file == @file and is_past_end(@file, at) }
  claim before io.File.write_at(_, _, data) {
    every byte in data { byte == 0 }
  }

  claim before io.File.resize(file, size) {
    is_named(file, folder, name) and is_past_end(@file, size)
  }

  surviving = @file.size()
  if surviving >= @offset(0, height) { return }
  {
    @write_blank(surviving, @offset(0, height))
    @flush()
  } catch e {
    // After a failed flush, nothing can be changed through the same handle.
    Sheet.open_to_draw(folder, name, @width).cut_to(surviving) catch _ {}
    fail e
  }
}

// Whether the file was measured, and had no byte at this offset.
spec fn is_past_end(file: io.File, at: Int) -> Bool {
  any io.File.size(measured) returned size { measured == file and size <= at }
}

// Cuts off any rows that an interrupted save added, durably.
pub fn Sheet.trim_to(self, height: Side) {
  size = @file.size()
  if size < @offset(0, height) { fail TooShort { name: @file.name } }
  if size > @offset(0, height) { @cut_to(@offset(0, height)) }
}

fn Sheet.cut_to(self, size: Int) {
  @file.resize(size)
  @flush()
}

pub fn Sheet.flush(self) {
  claim if succeeds {
    any io.File.sync(file) returned _ { file == @file }
  }

  @file.sync()
}

fn Sheet.offset(self, x: Coordinate, y: Coordinate) -> Int { (y * @width + x) * bytes_per_pixel }

// The file ends before a rectangle that an index names.
pub type TooShort { name: Text }

pub TooShort is Shown {
  fn text(self) -> Text { "{@name} {Shortfall.shorter.description}" }
}

// The first `count` rows of a rectangle, in the file of a sheet that's `width` pixels wide.
spec fn rows_in(contents: [u8], width: Int, place: Rect, count: Int) -> [u8] {
  start = ((place.y + count - 1) * width + place.x) * 4
  end = start + place.width * 4
  if count <= 0 or start < 0 or end > contents.size { return [] }
  rows_in(contents, width, place, count - 1) + contents[start..end]
}

pub fn Sheet.read(self, place: Rect) -> Picture {
  claim never uses files except [files.read]
  claim if succeeds { result.extent == place.extent() }
  claim every contents: List<u8> {
    if succeeds and io.holds(@file.name, contents) {
      result.pixels == rows_in(contents, @width, place, place.height)
    }
  }

  var pixels = List<u8>()
  for y in place.y..place.bottom() { pixels.append(@read_row(place, y)) }

  Picture { extent: place.extent(), pixels }
}

fn Sheet.read_row(self, area: Rect, y: Coordinate) -> List<u8> {
  row = @file.read_exact(@offset(area.x, y), area.width * bytes_per_pixel)
  row else fail TooShort { name: @file.name }
}

// Whether a write of `size` bytes at offset `at` misses every pixel of the kept areas.
pub spec fn spares(kept: [Rect], width: Int, at: Int, size: Int) -> Bool {
  every area in kept {
    every y in area.y..area.y + area.height {
      every x in area.x..min(area.x + area.width, width) {
        at + size <= (y * width + x) * 4 or (y * width + x) * 4 + 4 <= at
      }
    }
  }
}

// Whether this write is row `y` of the area, with the picture in the middle and zeros around it.
spec fn is_row(width: Int, area: Rect, picture: Picture, y: Int, at: Int, data: [u8]) -> Bool {
  padding = (area.width - picture.extent.width) / 2
  row_size = picture.extent.width * 4
  source_y = y - area.y - padding
  at == (y * width + area.x) * 4 and data.size == area.width * 4 and every i, byte in data {
    if 0 <= source_y < picture.extent.height and 0 <= i - padding * 4 < row_size {
      picture.pixels.get(source_y * row_size + i - padding * 4) == byte
    } else {
      byte == 0
    }
  }
}

spec fn has_written_row(onto: Sheet, area: Rect, picture: Picture, y: Int) -> Bool {
  any io.File.write_at(file, at, data) returned _ {
    file == onto.file and is_row(onto.width, area, picture, y, at, data)
  }
}

// Draws the picture in the middle of the area, and makes the rest of the area transparent.
pub fn Sheet.draw(self, area: Rect, picture: Picture, kept: Kept) {
  claim before io.File.write_at(_, at, data) { spares(kept.areas, @width, at, data.size) }

  // It writes every row of the area, and nothing else.
  claim if succeeds {
    every y in area.y..area.y + area.height { has_written_row(self, area, picture, y) }
  }

  claim io.File.write_at.calls.size <= area.height

  @insist_on_vacancy(area, kept)
  padding = (area.width - picture.extent.width) / 2
  row_size = picture.extent.width * bytes_per_pixel
  left = padding * bytes_per_pixel
  var row = List.filled(area.width * bytes_per_pixel, u8(0))
  for y in area.y..area.bottom() {
    invariant every done in area.y..y { has_written_row(self, area, picture, done) }
    invariant row.size == area.width * 4
    invariant every i, byte in row { left <= i < left + row_size or byte == 0 }

    source_y = y - area.y - padding
    if 0 <= source_y < picture.extent.height {
      row[left..left + row_size].copy_from(picture.pixels.chunk(source_y, row_size))
    } else {
      row.fill(0)
    }

    @file.write_at(@offset(area.x, y), row)
  }
}

// Makes the area transparent. A blank row, or a blank end of one, is skipped. It may be a hole, as
// in a sparse copy, and filling it would fail when a full disk is what stopped the last save.
pub fn Sheet.wipe(self, area: Rect, kept: Kept) {
  claim before io.File.write_at(_, at, data) { spares(kept.areas, @width, at, data.size) }

  @insist_on_vacancy(area, kept)
  blank = List.filled(area.width * bytes_per_pixel, u8(0))
  for y in area.y..area.bottom() {
    row = @read_row(area, y)
    first = row.find_where(byte => byte != 0) else continue
    last = row.find_last_where(byte => byte != 0) else first
    @file.write_at(@offset(area.x, y) + first, blank[first..=last])
  }
}

// A mistake in planning has to stop the program here, before it costs anybody a picture.
fn Sheet.insist_on_vacancy(self, area: Rect, kept: Kept) {
  if area.right() > @width or kept.overlaps(area) {
    panic("an area that's about to be written isn't vacant")
  }
}
