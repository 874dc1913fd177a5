// Sheets that have been cut short at any byte, or removed, and failures while they're restored.
import io
import sim
import system { FakeDisk }
import server/scenarios { read_file, read_file_bytes, run_command, write_file }
import ./atlas
import ./icon { Icon }
import ./index { Index }
import ./main as tool
import ./mishaps { Mishap, mend_disk }
import ./model { Drawing, Looks, current_looks, expect_tidy, icon_of, on_disk, picture_of }
import ./rect { Extent }
import ./saver { Saver }
import ./saving

type Thin = Int where 0 <= it <= 1
type Drawings = List<Drawing> where it.size <= 8

fn save_icon(icon: Icon) {
  var writer = Saver.open("a")
  _ = saving.save(edit writer, [icon], 0s)
}

// Keeps this many bytes of the file, or removes it. Returns what's left.
fn cut(sheet: Path, size: Int?) -> List<u8> {
  surviving = copy io.read(sheet)[..size else 0]
  if size is none { io.remove(sheet) } else { io.save(sheet, surviving) }
  surviving
}

// The sheet has the bytes that survived, and then zeros.
fn expect_restored(sheet: Path, surviving: [u8], size: Int) {
  whole = surviving + List.filled(size - surviving.size, u8(0))
  expect io.read(sheet) == whole

  // If it had holes, writing it again would take up more space.
  file = io.open_to_write(sheet)
  :ok(room) = Disk.free_space(file.handle) else panic("the disk doesn't say what's free")
  file.write_at(0, whole)
  expect Disk.free_space(file.handle) == :ok(room)
}

test "wherever a sheet is cut, saving the icons that check names makes the atlas whole" (
  drawings: Drawings,
  padding: Thin,
  is_missing: Bool,
) with scenarios {
  scenarios.run(tool.main, autostart: false, () => {
    var model: Looks = Map()
    on_disk(() => atlas.create("a", Index(Extent { width: 6, height: 6 }, padding)))
    for icon in drawings.map(icon_of) {
      on_disk(() => save_icon(icon))
      model[icon.name] = icon.sizes
    }

    saved = read_file("a/index.json") else panic("there's no index")
    seen = index.decode(saved)
    sheet: Path = "a/sheet-{seen.width}.rgba"
    size = seen.width * seen.height * 4
    surviving = on_disk(() => cut(sheet, if is_missing { none } else { Sim.below(size) }))

    // An icon is lost if the last pixel of any of its pictures is.
    lost = seen.icons.keys().filter(name => seen.icons[name].any(digest => {
      place = seen.pictures[digest]
      ((place.bottom() - 1) * seen.width + place.right()) * 4 > surviving.size
    }))

    word = if is_missing { "missing" } else { "shorter" }
    checked = run_command("a check")
    expect checked.stdout == lost.map(name => "{name} is damaged\n").join("")
    expect checked.exit_code == 1 and checked.stderr.contains(word)
    expect checked.stderr.contains("`reclaim`")
    expect read_file_bytes("a/sheet-{seen.width}.rgba") == if is_missing { none } else { surviving }

    reclaimed = run_command("a reclaim")
    expect reclaimed.exit_code == 0 and reclaimed.stderr.contains(word)
    expect reclaimed.stderr.contains("`check`")
    expect read_file("a/index.json") == saved
    on_disk(() => expect_restored(sheet, surviving, size))
    expect run_command("a check").stdout.starts_with(checked.stdout)

    for name in lost {
      write_file("{name}.pam", model[name].flat_map(picture => picture.encode()))
      expect run_command("a save {name}.pam").exit_code == 0
    }

    expect run_command("a check").exit_code == 0
    on_disk(() => expect_tidy(model))
  })
}

const large_sheet: Path = "a/sheet-64.rgba"
const large_size = 64 * 640 * 4

fn pen() -> Icon { Icon { name: "pen", sizes: [picture_of(60, 40, 2)] } }

// Makes a sheet that takes several writes to restore, and cuts it in the middle of one of the pen's
// pixels, or removes it. Returns what's left.
fn cut_large_sheet() -> List<u8> {
  atlas.create("a", Index(Extent { width: 64, height: 640 }, 0))
  save_icon(pen())
  cut(large_sheet, each(5002, none))
}

test "the next saver finishes restoring a sheet, wherever the last was killed" with scenarios {
  operation = each(1..=70)
  scenarios.run(tool.main, autostart: false, () => {
    surviving = on_disk(cut_large_sheet)
    (_, killed) = sim.pause_at_file_operation(
      operation,
      1m,
      () => run_command("a reclaim"),
      caller => sim.kill(caller),
    )

    if operation == 70 { expect killed is none }  // So no operation was left out.
    expect run_command("a reclaim").exit_code == 0
    on_disk(() => expect_restored(large_sheet, surviving, large_size))
  })
}

test "whatever fails while a sheet is restored, no byte is lost, and the next saver finishes"
    with Fs, Disk, FileInfo, FileControl = FakeDisk.new() {
  surviving = cut_large_sheet()
  saved = io.read("a/index.json")
  mishap = each(Mishap.failed_call, :failed_change, :full_disk, :power_cut)
  point = each(0..=60)
  mishap.inject(if mishap is :full_disk { 3001 * point } else { point })

  {
    _ = Saver.open("a")
  } catch _ {
    expect point < 60  // So no point was left out.
  }

  mend_disk()
  if mishap is :power_cut { Disk.restart(each(0..4)) }
  if not surviving.is_empty() { expect io.read(large_sheet).starts_with(surviving) }

  _ = Saver.open("a")
  expect io.read("a/index.json") == saved
  expect_restored(large_sheet, surviving, large_size)

  // The pen is drawn again in restored rows, which have to be able to keep it.
  save_icon(pen())
  Disk.restart(0)
  expect current_looks() == Map.of_pairs([("pen", pen().sizes)])
}
