import sim
import system { FakeDisk }
import tasks

with Fs, Disk, FileInfo, FileControl = FakeDisk.new()

const dot = Picture { extent: Extent { width: 1, height: 1 }, pixels: [1, 2, 3, 4] }

fn here() -> io.Folder { io.Folder.open_to_edit(".") }

// A sheet of 4 by 3 pixels, whose bytes are all 9.
fn used_sheet() -> Sheet {
  io.save("sheet", List.filled(48, u8(9)))
  Sheet.open_to_draw(here(), "sheet", 4)
}

// The first byte of each pixel.
fn reds() -> List<u8> { io.read("sheet").chunks(4).map(pixel => pixel[0]) }

test "a picture is drawn with transparent padding, and reads back" {
  sheet = used_sheet()
  sheet.draw(Rect { x: 1, y: 0, width: 3, height: 3 }, dot, Kept([]))
  expect reds() == [9, 0, 0, 0, 9, 0, 1, 0, 9, 0, 0, 0]
  expect sheet.read(Rect { x: 2, y: 1, width: 1, height: 1 }) == dot
}

test "a new sheet is transparent" {
  _ = Sheet.create(here(), "sheet", Extent { width: 4, height: 3 }, none)
  expect io.read("sheet") == List.filled(48, u8(0))
}

test "reading past the end fails" {
  expect used_sheet().read(Rect { x: 0, y: 2, width: 1, height: 2 }) fails TooShort { .. }
}

test "nothing is drawn on a kept area, or past the right edge" {
  sim.allow_panics(1)
  _ = used_sheet()
  area = Rect { x: each(0, 2), y: 0, width: 3, height: 3 }
  kept = Kept([Rect { x: 0, y: 2, width: 1, height: 1 }])
  expect tasks.isolated(
    () => Sheet.open_to_draw(here(), "sheet", 4).draw(area, dot, kept)
  ) fails tasks.StopReport { .. }
  expect reds().all(red => red == 9)
}

test "new rows are transparent and take up their space, however many writes that takes" {
  sheet = used_sheet()
  height = each(4, 4099, 4100, 9000)
  room = Fs.free_bytes
  sheet.add_rows(3, height)
  expect io.read("sheet") == List.filled(48, u8(9)) + List.filled(16 * height - 48, u8(0))
  expect room - Fs.free_bytes == 16 * height - 48
}
