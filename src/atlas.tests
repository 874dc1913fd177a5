import system { FakeDisk }
import ./rect { Extent }

with Fs, Disk, FileInfo, FileControl = FakeDisk.new()

test "whichever unsynced changes a power cut loses, a new index has its sheet" {
  first = Index(Extent { width: 2, height: 1 }, 0)
  changes = each(0..=20)
  Disk.power_loss_after = changes
  var is_made = true
  create("a", first) catch io.Error(_) {
    expect changes < 20  // So no change was left out.
    is_made = false
  }

  Disk.restart(each(0..32))
  if not is_made and not io.exists("a/index.json") { create("a", first) }
  expect read_index(open_index(open_to_read("a"))) == first
  expect io.read("a/sheet-2.rgba") == List.filled(8, u8(0))
}

test "whatever fails, init leaves a whole atlas or no file" {
  first = Index(Extent { width: 8, height: 8 }, 0)
  point = each(0..=60)
  if each(true, false) { Fs.failing_calls = [point] } else { Fs.free_bytes = 7 * point }
  create("a", first) catch io.Error(_) {
    expect point < 60  // So no call or write was left out.
  }

  Fs.failing_calls = []
  if not io.exists("a") or io.list_names("a").is_empty() { return }
  expect io.list_names("a") == ["index.json", "sheet-8.rgba"]
  expect read_index(open_index(open_to_read("a"))) == first
  expect io.read("a/sheet-8.rgba") == List.filled(256, u8(0))
}

test "if clearing up fails too, init reports the first error, and the next init works" {
  first = Index(Extent { width: 8, height: 8 }, 0)
  Fs.free_bytes = 200
  Fs.failing_calls = [each(0..60)]
  create("a", first) catch io.Error(e) {
    was_full = Disk.resize.calls.any(call => call.result is :failed(:full))
    expect (e.reason is :full) == was_full
  }

  (Fs.failing_calls, Fs.free_bytes) = ([], 1000)
  create("a", first)
  expect io.list_names("a") == ["index.json", "sheet-8.rgba"]
}
