// Random sessions of saves, removals, compactions and holds, compared with a model.
import error
import file_details
import io
import sim
import system { FakeDisk }
import server/scenarios { HostProcess, run_command, write_file }
import ./atlas
import ./commands/tool { start_previewer }
import ./compacting
import ./icon { Icon }
import ./index { Index }
import ./main
import ./mishaps { Mishap, mend_disk }
import ./model {
  Drawing, Looks, Name, current_looks, expect_tidy, files_in, icon_of, looks_of, on_disk,
  surplus_bytes,
}
import ./previewer { Hold }
import ./rect { Extent }
import ./saver { Saver }
import ./saving

type Thin = Int where 0 <= it <= 1

// Every picture fits in these, and they're few enough to be held often.
type Width = Int where 7 <= it <= 10

// Sheets reach these after a few saves, and some pictures don't fit.
type Limit = Int where 6 <= it <= 10

type Step =
  | save_one(Drawing)
  | save_two(Drawing, Drawing)
  | save_within(Drawing, Limit)
  | remove(Name)
  | compact(Width?)
  | hold
  | release_any

type Session = List<Step> where it.size <= 30

type RoughSession = List<(Step, Mishap)> where it.size <= 30

// Each hold, and how the icons looked when it began.
type Holds = List<(Hold, Looks)>

fn Step.icons(self) -> List<Icon> {
  match self {
    :save_one(drawing) | :save_within(drawing, _) => [icon_of(drawing)]
    :save_two(a, b) => if a.0 == b.0 { [icon_of(a)] } else { [icon_of(a), icon_of(b)] }
    :remove(_) | :compact(_) | :hold | :release_any => []
  }
}

fn Step.applied_to(self, before: Looks) -> Looks {
  var after = copy before
  for icon in @icons() { after[icon.name] = icon.sizes }
  if self is :remove(name) { _ = after.swap_remove(name.name) }
  after
}

// Returns how the icons should look afterward.
fn take_step(step: Step, before: Looks, edit holds: Holds) -> Looks {
  match step {
    :save_one(_) | :save_two(_, _) => {
      var writer = Saver.open("a")
      _ = saving.save(edit writer, step.icons(), 0s)
    }
    :save_within(_, limit) => if not save_within(limit, step.icons()) { return copy before }
    :remove(name) => {
      var writer = Saver.open("a")
      removed = saving.remove(edit writer, [name.name])
      expect removed == if before.has(name.name) { 1 } else { 0 }
    }
    :compact(width) => compact(width, holds.map(hold => hold.0.index.width))
    :hold => holds.push((previewer.hold("a"), copy before))
    :release_any => if not holds.is_empty() { _ = holds.remove(Sim.below(holds.size)) }
  }

  step.applied_to(before)
}

// Returns false if the save was refused.
fn save_within(limit: Limit, icons: [Icon]) -> Bool {
  var writer = Saver.open("a")
  before = copy writer.current
  summary = saving.save(edit writer, copy icons, 0s, limit) catch saving.Refusal(refusal) {
    expect (refusal is :over_limit(_, _)) == (max(before.width, before.height) > limit)
    expect writer.current.extent() == before.extent()
    return false
  }

  expect max(writer.current.width, writer.current.height) <= limit
  moved = writer.current.pictures.count(
    (digest, place) => (before.pictures.get(digest) else place) != place
  )

  // One of the first few moves may be of a picture that the save then replaces.
  expect summary.moved == moved or moved < summary.moved <= 8
  true
}

fn compact(width: Width?, held_widths: [Int]) {
  var writer = Saver.open("a")
  before = writer.current.extent()
  _ = compacting.compact(edit writer, width, 0s) catch error.Error(e) {
    expect held_widths.any(held => is_stopped_by(held, width, "{e}"))
    return
  }

  if width is some(asked) {
    expect writer.current.width == asked
  } else {
    expect writer.current.extent().pixel_count() <= before.pixel_count()
  }

  expect compacting.compact(edit writer, width, 0s) is :already_compact
}

// Whether the message blames a hold on a sheet of this width, and that's the one that's needed.
fn is_stopped_by(held: Int, asked: Width?, message: Str) -> Bool {
  held == (asked else held) and message.contains("sheet-{held}.rgba is still held; run `compact`")
}

test "every index, current or held, shows the icons as they were saved" (
  steps: Session,
  padding: Thin,
) with Fs, Disk, FileInfo, FileControl = FakeDisk.new() {
  atlas.create("a", Index(Extent { width: 6, height: 6 }, padding))
  var expected: Looks = Map(), holds: Holds = []
  for step in steps {
    expected = take_step(step, expected, edit holds)
    expect current_looks() == expected
    for (hold, looks) in holds { expect looks_of(hold.index) == looks }
  }

  holds.clear()
  expect_tidy(expected)
}

// About how many calls, changes or bytes a step takes.
table points_in_a_step(mishap: Mishap) -> Int {
  :nothing                     => 1
  :failed_call                 => 150
  :failed_change or :power_cut => 40
  :full_disk                   => 2000
}

test "failures and power cuts leave the old icons or the new, and spare every hold" (
  steps: RoughSession,
  padding: Thin,
) with Fs, Disk, FileInfo, FileControl = FakeDisk.new() {
  atlas.create("a", Index(Extent { width: 6, height: 6 }, padding))
  var shown: Looks = Map(), holds: Holds = []

  // What a power cut may leave: the icons of the last change that worked, or of one that failed
  // since.
  var allowed: List<Looks> = [shown]

  // If a wipe's flush failed, a power cut brings those pixels back, in an area that stays vacant.
  var may_have_old_ink = false
  for (step, mishap) in steps {
    surplus = surplus_bytes()
    mishap.inject(Sim.below(points_in_a_step(mishap)))

    var wanted = step.applied_to(shown), has_failed = false
    { wanted = take_step(step, shown, edit holds) } catch _ { has_failed = true }

    expect mishap is not :nothing or not has_failed
    if has_failed {
      allowed.push(wanted)
    } else if step is not :hold | :release_any {
      allowed = [wanted]
    }

    mend_disk()
    if mishap is :power_cut {
      holds.clear()
      if Fs.has_lost_writes() { may_have_old_ink = true }
      Disk.restart(Sim.below(1000))
      expect allowed.has(current_looks())
    } else {
      expect current_looks() == wanted or (has_failed and current_looks() == shown)
      expect surplus_bytes() <= surplus
    }

    shown = current_looks()
    for (hold, looks) in holds { expect looks_of(hold.index) == looks }
  }

  holds.clear()
  expect_tidy(shown, may_have_old_ink)
}

test "whichever files a copy shares with the atlas, no change to the atlas shows in the copy" (
  earlier: Session,
  last: Drawing,
  later: Session,
) with Fs, Disk, FileInfo, FileControl = FakeDisk.new() {
  atlas.create("a", Index(Extent { width: 4, height: 4 }, 0))
  var holds: Holds = []
  for step in earlier { _ = take_step(step, current_looks(), edit holds) }

  // So the copy may have drafts, rows and sheets that the next saver clears up.
  Disk.power_loss_after = Sim.below(40)
  _ = take_step(:save_one(last), current_looks(), edit holds) catch io.Error(_) {}
  holds.clear()
  Disk.restart(Sim.below(1000))

  io.make_folders("b")
  for name in io.list_names("a") {
    if Sim.below(2) == 0 { file_details.make_hard_link("a/{name}", "b/{name}") }
  }

  copied = files_in("b")
  for step in later {
    _ = take_step(step, current_looks(), edit holds) catch e { expect "{e}".contains("hard link") }
    expect files_in("b") == copied
  }
}

// A process of `hold`, the index that it printed, and how the icons looked then.
data Previewer { process: HostProcess, seen: Index, looks: Looks }

// Each step says whether its process is killed.
type KillSession = List<(Step, Bool)> where it.size <= 16

type Ending = finished | refused | killed

// Runs a saver, and may kill it before one of its file operations.
fn run_change(step: Step, is_killed: Bool, held_widths: [Int]) -> Ending {
  var command: Text = match step {
    :remove(name) => "a remove {name.name}"
    :compact(none) => "a compact --wait 50ms"
    :compact(some(width)) => "a compact --wait 50ms --width {width}"
    :save_within(_, limit) => "a save --wait 50ms --max-side {limit}"
    else => "a save --wait 50ms"
  }

  for icon in step.icons() {
    write_file("{icon.name}.pam", icon.sizes.flat_map(picture => picture.encode()))
    command.add(" {icon.name}.pam")
  }

  // A save that moves pictures or widens the sheet makes many more operations than most.
  operation = if is_killed { 1 + Sim.below(sim.one_of([100, 300])) } else { 100_000 }
  (result, killed) = sim.pause_at_file_operation(
    operation,
    1m,
    () => run_command(command),
    caller => sim.kill(caller),
  )
  is_stopped =
    step is :compact(width) and held_widths.any(held => is_stopped_by(held, width, result.stderr))
  is_refused = step is :save_within(_, _)
    and (result.stderr.contains("the sheet is full") or result.stderr.contains("already over"))
  expect killed is not none or result.exit_code == if is_stopped or is_refused { 1 } else { 0 }
  if is_refused { :refused } else if killed is none { :finished } else { :killed }
}

test "killed savers leave the old icons or the new, and spare every previewer" (
  steps: KillSession,
  padding: Thin,
) with scenarios {
  scenarios.run(main.main, autostart: false, () => {
    expect run_command("a init --width 6 --height 6 --padding {padding}").exit_code == 0
    var shown: Looks = Map(), previewers = List<Previewer>()
    for (step, is_killed) in steps {
      var ending = Ending.finished
      match step {
        :hold => {
          process = start_previewer()
          previewers.push(Previewer { process, seen: index.decode(process.stdout()), looks: shown })
        }
        :release_any => if not previewers.is_empty() {
          process = previewers.remove(Sim.below(previewers.size)).process
          if is_killed { process.signal(:kill) } else { process.close_input() }
          expect process.wait_for_exit(1s) is not none
        }
        :save_one(_) | :save_two(_, _) | :save_within(_, _) | :remove(_) | :compact(_) => {
          ending = run_change(step, is_killed, previewers.map(each_one => each_one.seen.width))
        }
      }

      now = on_disk(current_looks)
      match ending {
        :finished => expect now == step.applied_to(shown)
        :refused => expect now == shown
        :killed => expect now == step.applied_to(shown) or now == shown
      }

      shown = now
      for each_one in previewers {
        expect on_disk(() => looks_of(each_one.seen)) == each_one.looks
      }
    }

    for each_one in previewers {
      each_one.process.close_input()
      expect each_one.process.wait_for_exit(1s) == 0
    }

    on_disk(() => expect_tidy(shown))
  })
}
