import system { FakeDisk }
import ./rect { Extent }

with Fs, Disk, FileInfo, FileControl = FakeDisk.new()

test "whichever unsynced changes a power cut loses, a new index has its sheet" {
  first = Index(Extent { width: 2, height: 1 }, 0)
  changes = each(0..=20)
  Disk.power_loss_after = changes
  var is_made = true
  create("a", first) catch io.Error(_) {
    expect changes < 20  // So no change was left out.
    is_made = false
  }

  Disk.restart(each(0..32))
  if not is_made and not io.exists("a/index.json") { create("a", first) }
  expect read_index(open_index(open_to_read("a"))) == first
  expect io.read("a/sheet-2.rgba") == List.filled(8, u8(0))
}
