// Failures at each point of a compaction.
import io
import system { FakeDisk }
import ./model { Drawing, Looks, current_looks, expect_tidy, icon_of, looks_of, surplus_bytes }
import ./previewer
import ./rect { Extent }
import ./atlas
import ./index
import ./saving

with Fs, Disk, FileInfo, FileControl = FakeDisk.new()

// Leaves a shared picture and two others, on a sheet of 9 by 16.
fn loose_atlas() -> Looks {
  atlas.create("a", index.Index(Extent { width: 9, height: 16 }, 1))
  drawings: List<Drawing> = [(:pen, 2, 1, 1, true), (:ink, 2, 1, 1, false), (:jar, 1, 3, 2, false)]
  icons = drawings.map(icon_of)
  var writer = Saver.open("a")
  _ = saving.save(edit writer, copy icons, 0s)
  Map.of(icons, icon => (icon.name, icon.sizes))
}

table Goal | width: Side? {
  tightest | none
  wider    | 20
  as_wide  | 9
}

fn Goal.reach(self) {
  var writer = Saver.open("a")
  _ = compact(edit writer, @width, 0s)
}

fn expect_finished_by_another_try(goal: Goal, model: Looks) {
  expect_tidy(model)
  goal.reach()
  expect_tidy(model)

  reached = index.decode(io.read("a/index.json"))
  expect reached.height < 16 and reached.width == (goal.width else reached.width)
}

test "whichever unsynced changes a power cut loses, compacting changes no icon" {
  set_time_limit(120s)
  model = loose_atlas()
  goal = each(Goal.all)
  changes = each(0..=70)
  Disk.power_loss_after = changes
  goal.reach() catch io.Error(_) {
    expect changes < 70  // So no change was left out.
  }

  Disk.restart(each(0..16))
  expect_finished_by_another_try(goal, model)
}

test "whatever fails, compacting changes no icon, and keeps no sheet that it hasn't switched to" {
  model = loose_atlas()
  goal = each(Goal.all)
  point = each(0..=300)
  if each(true, false) { Fs.failing_calls = [point] } else { Fs.free_bytes = 4 * point }
  goal.reach() catch io.Error(_) {
    expect point < 300  // So no call or write was left out.
  }

  (Fs.failing_calls, Fs.free_bytes) = ([], 1_000_000)
  expect surplus_bytes() == 0
  expect current_looks() == model

  Disk.restart(each(0..2))
  expect_finished_by_another_try(goal, model)
}

test "whichever call fails, a held sheet keeps every byte" {
  model = loose_atlas()
  sheet = io.read("a/sheet-9.rgba")
  hold = previewer.hold("a")
  Fs.failing_calls = [each(0..=200)]
  each(Goal.all).reach() catch _ {}

  Fs.failing_calls = []
  _ = Saver.open("a")
  expect io.read("a/sheet-9.rgba") == sheet and looks_of(hold.index) == model
}
