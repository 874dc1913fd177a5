// Saves at their limit that clear a place on the present sheet, since no new one will do.
import server/scenarios {
  CommandResult, check_all_or_nothing, check_concurrent, run_command, start_command, write_file,
}
import ../rect { Extent, Rect }
import ./atlases { Placed, dot, need_two_steps, write_atlas }
import ./tool { full_at, full_while_held_at, gray, ink_on, ok, start_previewer, with_tool }

// Leaves a strip across the middle of a sheet that's 11 wide, and nine dots around it. Writes a
// slab that has all ten in its way, wherever it goes.
fn crowd_sheet(height: Int = 11) {
  strip = ("strip", "S".repeat(44), Rect { x: 0, y: 5, width: 11, height: 1 })
  var icons: List<Placed> = [strip]
  spots = [(0, 2), (5, 2), (10, 3), (2, 4), (7, 4), (1, 6), (6, 7), (9, 7), (4, 8)]
  for i, letter in "bcdefghij".char_list() {
    icons.push(dot("{letter}", "{letter}", spots[i].0, spots[i].1))
  }

  write_atlas(Extent { width: 11, height }, 0, icons)
  write_file("slab.pam", gray(11, 9, "X"))
}

test "at its limit, a save clears a place though a picture needs every column" with scenarios {
  with_tool(() => {
    crowd_sheet()
    expect ok("save --max-side 11 slab.pam").lines() == [
      "changed 1 icon, drew 1 picture, moved 10",
      "reclaimed 10 areas of 20 pixels",
      "11 icons and 11 pictures on a sheet of 11x11: 98.3% packed, 0.0% held, 1.6% vacant",
    ]

    write_file("slab.pam", gray(11, 9, "Y"))
    expect run_command("a save --max-side 11 slab.pam") == full_at(11)
    expect ok("check") == "checked 11 pictures\n"
  })
}

test "previewers get a wait for each switch that clears a place" with scenarios {
  with_tool(() => {
    // The shorter sheet needs rows for its moves, and so first switches to a copy of its index.
    (height, switches) = each((11, 1), (9, 2))
    crowd_sheet(height)
    var process = start_previewer()
    saving = start_command("a save --max-side 11 --wait 10s slab.pam")
    for _ in 0..switches {
      expect saving.wait_for_exit(7s) is none
      replace(edit process, start_previewer()).close_input()
    }

    expect saving.wait_for_exit(1s) == 0
    expect saving.stdout().starts_with("changed 1 icon, drew 1 picture, moved 10\n")
    expect ok("check") == "checked 11 pictures\n"
  })
}

test "each step that clears a place gets a wait of its own" with scenarios {
  with_tool(() => {
    need_two_steps(length: 11)
    var process = start_previewer()
    saving = start_command("a save --max-side 25 --wait 10s bar.pam rod.pam")
    for _ in 0..2 {
      expect saving.wait_for_exit(7s) is none
      replace(edit process, start_previewer()).close_input()
    }

    expect saving.wait_for_exit(1s) == 0
    expect saving.stdout().starts_with("changed 2 icons, drew 2 pictures, moved 10\n")
  })
}

test "a previewer that doesn't follow keeps its pixels, and the sheet its size" with scenarios {
  with_tool(() => {
    height = each(11, 9)
    crowd_sheet(height)
    ink = ink_on("sheet-11.rgba")
    process = start_previewer()
    for _ in 0..2 {
      expect run_command("a save --max-side 11 slab.pam")
        == CommandResult { exit_code: 1, stderr: full_while_held_at(11) }
      expect ok("reclaim").contains("10 icons and 10 pictures on a sheet of 11x{height}")
      expect ink_on("sheet-11.rgba").starts_with(ink)
    }

    saving = start_command("a save --max-side 11 --wait 1m slab.pam")
    expect saving.wait_for_exit(30s) is none
    process.close_input()
    expect saving.wait_for_exit(1s) == 0
    expect ok("check") == "checked 11 pictures\n"
  })
}

test "a previewer that stops following after rows were added leaves the old icons on them"
    with scenarios {
  with_tool(() => {
    crowd_sheet(height: 9)
    var process = start_previewer()
    saving = start_command("a save --max-side 11 --wait 10s slab.pam")
    expect saving.wait_for_exit(7s) is none
    replace(edit process, start_previewer()).close_input()
    expect saving.wait_for_exit(11s) == 1
    expect saving.stderr()
      == "iconsheet: sheet-11.rgba is still held; run `save` again once its previewer has gone\n"
    expect ok("reclaim").contains("10 icons and 10 pictures on a sheet of 11x11")

    process.close_input()
    expect process.wait_for_exit(1s) == 0
    expect ok("save --max-side 11 slab.pam").starts_with("changed 1 icon, drew 1 picture, moved 0")
  })
}

test "whatever fails while a place is cleared, the icons are the old ones or the new"
    with scenarios {
  with_tool(() => {
    crowd_sheet(each(11, 9))
    reads: List<Text> = ["a export slab", "a export strip", "a check"]
    check_all_or_nothing("a save --max-side 11 slab.pam", reads: reads)
  })
}

test "a save that clears a place and another command act as if one ran after the other"
    with scenarios {
  with_tool(() => {
    crowd_sheet()
    other = each("a remove strip", "a export strip")
    check_concurrent("a save --max-side 11 slab.pam", other, reads: ["a export slab", "a check"])
  })
}
