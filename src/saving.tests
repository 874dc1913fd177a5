import io
import random
import system { FakeDisk }
import ./atlas
import ./mishaps { Mishap, mend_disk }
import ./model { Looks, current_looks, expect_tidy, icon_of, looks_of, picture_of, surplus_bytes }
import ./previewer
import ./rect { pixels_in }

with Fs, Disk, FileInfo, FileControl = FakeDisk.new()

fn save_in_both(edit model: Looks, icons: [Icon], limit: Side? = none) {
  var writer = Saver.open("a")
  _ = save(edit writer, copy icons, 0s, limit)
  for icon in icons { model[icon.name] = icon.sizes }
}

fn remove_in_both(edit model: Looks, name: Str) {
  var writer = Saver.open("a")
  expect remove(edit writer, [name]) == if model.has(name) { 1 } else { 0 }
  _ = model.swap_remove(name)
}

// Each way that a save finds room, and a picture that needs it on the sheet of `fragmented_atlas`.
table Way | width: Int | height: Int | limit: Side? | moved: Int | sheet: Str {
  gap     | 1          | 2           | none         | 0          | "4x2"
  move    | 2          | 2           | none         | 1          | "4x2"
  taller  | 4          | 2           | none         | 0          | "4x3"
  wider   | 5          | 1           | none         | 0          | "5x2"
  repack  | 2          | 4           | 4            | 1          | "3x4"
  detour  | 3          | 4           | 4            | 2          | "4x4"
}

fn Way.icon(self) -> Icon {
  Icon { name: "jar", sizes: [picture_of(@width, @height, 3)] }
}

// Leaves one pixel in use in each half of a sheet of 4 by 2.
fn fragmented_atlas(has_holes: Bool = false) -> Looks {
  atlas.create("a", Index(Extent { width: 4, height: 2 }, 0))
  if has_holes {
    file = io.open_to_write("a/sheet-4.rgba")
    file.resize(0)
    file.resize(32)
  }

  var model: Looks = Map()
  save_in_both(edit model, [icon_of((:pen, 1, 1, 1, false))])
  save_in_both(edit model, [icon_of((:cup, 1, 1, 3, false))])
  save_in_both(edit model, [icon_of((:ink, 1, 1, 2, false))])
  remove_in_both(edit model, "cup")
  model
}

test "each way of finding room is taken" {
  _ = fragmented_atlas()
  way = each(Way.all)
  var writer = Saver.open("a")
  expect save(edit writer, [way.icon()], 0s, way.limit).moved == way.moved
  expect writer.current.extent().text() == way.sheet
}

test "a sheet that grows passes over the widths that previewers hold" {
  atlas.create("a", Index(Extent { width: 5, height: 9 }, 0))
  var writer = Saver.open("a"), holds = List<previewer.Hold>(), model: Looks = Map()
  for width in [4, 1] {
    holds.push(previewer.hold("a"))
    writer.commit(Index { ..writer.current, width, height: 1 }, Map())
  }

  _ = take writer
  save_in_both(edit model, [icon_of((:pen, 4, 1, 1, false))])
  expect io.list("a")
      .filter(entry => entry.name.starts_with("sheet-"))
      .map(entry => entry.stat.size)
    == [4 * 4, 5 * 9 * 4, 6 * 4]

  holds.clear()
  expect_tidy(model)
}

test "a save that a full disk stopped is cleared up while the disk is still full" {
  var model = fragmented_atlas(has_holes: each(true, false))
  way = each(Way.all)

  // The disk fills at every few bytes of the draft, and of each row of pixels.
  room = 3 * each(0..=250)
  Fs.free_bytes = room
  save_in_both(edit model, [way.icon()], way.limit) catch io.Error { reason: :full, .. } {
    expect room < 750  // So no write was left out.
  }

  Fs.free_bytes = 0
  expect_tidy(model)

  Fs.free_bytes = 1000
  save_in_both(edit model, [way.icon()], way.limit)
  expect_tidy(model)
}

test "whichever call fails, a save keeps no rows or sheet that it hasn't switched to" {
  var model = fragmented_atlas()
  way = each(Way.all)
  icon = way.icon()
  calls = each(0..=200)
  Fs.failing_calls = [calls]
  save_in_both(edit model, [icon], way.limit) catch io.Error(_) {
    expect calls < 200  // So no call was left out.
  }

  Fs.failing_calls = []
  expect surplus_bytes() == 0

  // The failed call may have been the sync of a switch, which a power cut can then undo.
  Disk.restart(each(0..4))
  if current_looks().has(icon.name) { model[icon.name] = icon.sizes }
  expect current_looks() == model
}

test "if clearing up fails too, a save reports the first error, and the next saver clears up" {
  atlas.create("a", Index(Extent { width: 64, height: 1 }, 0))
  var model: Looks = Map()
  save_in_both(edit model, [icon_of((:pen, 1, 1, 1, false))])

  // There's room for the draft, but not for a taller sheet or a wider one.
  Fs.free_bytes = 1000
  Fs.failing_calls = [each(0..=120)]
  large = Icon { name: "jar", sizes: [picture_of(each(64, 65), 20, 3)] }
  save_in_both(edit model, [large]) catch io.Error(e) {
    was_full = Disk.resize.calls.any(call => call.result is :failed(:full))
    expect (e.reason is :full) == was_full
  }

  Fs.failing_calls = []
  expect not model.has("jar")
  expect_tidy(model)
}

// `check_all_or_nothing` tries too few ways of losing changes to keep a folder's later change and
// lose its earlier one, as when the index names a sheet whose own name wasn't synced.
test "whichever unsynced changes a power cut loses, a save is whole or hasn't happened" {
  set_time_limit(120s)
  var model = fragmented_atlas()
  way = each(Way.all)
  icon = way.icon()
  changes = each(0..=60)
  Disk.power_loss_after = changes
  save_in_both(edit model, [icon], way.limit) catch io.Error(_) {
    expect changes < 60  // So no change was left out.
  }

  Disk.restart(each(0..32))
  if current_looks().has(icon.name) { model[icon.name] = icon.sizes }
  expect_tidy(model)
}

test "a save that works after a failed one survives a power cut" {
  // The picture covers several blocks of the disk that nothing has been drawn in. It goes on a new
  // sheet, in rows that an earlier save added, in rows of its own, or on a wider sheet.
  (width, height) = each((64, 64), (64, 20), (64, 1), (8, 8))
  atlas.create("a", Index(Extent { width, height }, 0))
  var model: Looks = Map()
  if height == 20 {
    save_in_both(edit model, [Icon { name: "ink", sizes: [picture_of(1, 64, 1)] }])
  }

  icon = Icon { name: "pen", sizes: [picture_of(60, 40, 2)] }
  changes = each(0..=70)
  Fs.failing_changes = [changes]
  save_in_both(edit model, [icon]) catch io.Error(_) {
    expect changes < 70  // So no change was left out.
  }

  Fs.failing_changes = []
  save_in_both(edit model, [icon])
  Disk.restart(0)
  expect current_looks() == model
}

test "several steps of several moves leave every icon as it was" {
  // Every other pixel is in use, so each new picture needs a step that moves two.
  atlas.create("a", Index(Extent { width: 24, height: 1 }, 0))
  var model: Looks = Map()
  for x in 0..24 {
    dot = Picture { extent: Extent { width: 1, height: 1 }, pixels: List.filled(4, u8(x + 1)) }
    save_in_both(edit model, [Icon { name: "{x}", sizes: [dot] }])
  }

  for x in 0..24 by 2 { remove_in_both(edit model, "{x}") }

  icons = [
    Icon { name: "pen", sizes: [picture_of(5, 1, 1)] },
    Icon { name: "ink", sizes: [picture_of(5, 1, 2)] },
  ]
  var writer = Saver.open("a")
  generation = writer.current.generation
  expect save(edit writer, copy icons, 0s) == Summary { changed: 2, drawn: 2, moved: 4 }
  expect writer.current.generation == generation + 3 and writer.current.extent().text() == "24x1"

  _ = take writer
  for icon in icons { model[icon.name] = icon.sizes }
  expect_tidy(model)
}

test "pixels that a failed wipe left never show in a later picture's padding" {
  atlas.create("a", Index(Extent { width: 6, height: 6 }, 1))
  var model: Looks = Map()
  save_in_both(edit model, [icon_of((:pen, 4, 4, 1, false))])
  var writer = Saver.open("a")
  Fs.failing_changes = [each(0..20)]
  _ = remove(edit writer, ["pen"]) catch io.Error(_) { 0 }
  _ = take writer

  // The next saver may find the rows blank, though they never reached the disk.
  Fs.failing_changes = []
  model = current_looks()
  remove_in_both(edit model, "pen")
  Disk.restart(0)

  save_in_both(edit model, [icon_of((:ink, 1, 1, 2, false))])
  expect current_looks() == model
}

// No two numbers give the same picture.
fn numbered_icon(number: Int, width: Int, height: Int) -> Icon {
  var picture = picture_of(width, height, 1)
  (picture.pixels[0], picture.pixels[1]) = (u8(1 + number % 255), u8(1 + number / 255))
  Icon { name: "{number}", sizes: [picture] }
}

// Makes a sheet that's 32 wide, with a strip across it, and small pictures strewn over 45% of it.
fn strewn_atlas(edit rng: random.Rng) -> Looks {
  sheet = Extent { width: 32, height: if rng.below(2) == 0 { 32 } else { 16 + rng.below(16) } }
  longest = 1 + rng.below(3)
  var places: List<Rect> = [Rect { x: 0, y: rng.below(sheet.height), width: 32, height: 1 }]
  while 100 * pixels_in(places) < 45 * sheet.pixel_count() {
    (width, height) = (1 + rng.below(longest), 1 + rng.below(longest))
    place = Rect {
      x: rng.below(33 - width),
      y: rng.below(sheet.height + 1 - height),
      width,
      height,
    }

    if not places.any(other => other.overlaps(place)) { places.push(place) }
  }

  var next = Index(sheet, 0), fresh = Map<Digest, Picture>(), model: Looks = Map()
  atlas.create("a", next)
  for number, place in places {
    Icon { name, sizes } = numbered_icon(number, place.width, place.height)
    digest = sizes[0].digest()
    (next.pictures[digest], next.icons[name]) = (place, [digest])
    (fresh[digest], model[name]) = (sizes[0], sizes)
  }

  var writer = Saver.open("a")
  writer.commit(next, fresh)
  model
}

// Returns one large picture, a few or many, of which some replace small ones. With all that's on
// the sheet, they'd fill at most two thirds of 32 by 32.
fn large_icons(edit rng: random.Rng) -> List<Icon> {
  longest = [4, 8, 20][rng.below(3)]
  var icons = List<Icon>(), room = 2 * 32 * 32 / 3 - pixels_in(Saver.open("a").current.areas())
  loop {
    (width, height) = (longest - rng.below(longest / 2), min(longest, 14) - rng.below(3))
    if width * height > room { return icons }
    room -= width * height
    icons.push(numbered_icon(1 + 40 * icons.size, width, height))
  }
}

test "however a sheet at its limit is fragmented, a save that leaves a third vacant works" {
  set_time_limit(120s)
  var rng = random.new(each(0..60))
  var model = strewn_atlas(edit rng)
  save_in_both(edit model, large_icons(edit rng), limit: 32)
  expect_tidy(model)
}

test "however many pictures move, and however it ends, a save is whole or hasn't happened" {
  set_time_limit(120s)
  var rng = random.new(each(0..120))
  before = strewn_atlas(edit rng)
  icons = large_icons(edit rng)
  var after = copy before
  for icon in icons { after[icon.name] = icon.sizes }

  // With no mishap, a previewer that never follows is what may stop the save.
  var holds = List<previewer.Hold>()
  mishap = [Mishap.nothing, :failed_call, :failed_change, :power_cut][rng.below(4)]
  if mishap is :nothing {
    holds.push(previewer.hold("a"))
  } else {
    mishap.inject(rng.below(if mishap is :failed_call { 1200 } else { 500 }))
  }

  var model = copy before
  save_in_both(edit model, icons, limit: 32) catch _ {}
  mend_disk()
  for hold in holds { expect looks_of(hold.index) == before }

  holds.clear()
  Disk.restart(rng.below(1000))
  expect current_looks() == model or current_looks() == after

  save_in_both(edit model, icons, limit: 32)
  expect_tidy(after, may_have_old_ink: mishap is :failed_change)
}
