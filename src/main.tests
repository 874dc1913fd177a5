// These tests run the real main on a simulated machine.
import server/scenarios {
  CommandResult, check_all_or_nothing, check_concurrent, read_file, read_file_bytes, run_command,
  start_command, write_file,
}
import ./rect { Rect }
import ./commands/atlases { Placed, dot, need_two_steps, write_atlas }
import ./commands/tool {
  full_at, full_while_held_at, gray, ink_on, ok, put, put_within, refusal, rgba, set_free_bytes,
  snapshot_of, square, start_previewer, warned, with_tool,
}

test "init makes an empty index and a transparent sheet" with scenarios {
  with_tool(() => {
    expect ok("init --width 4 --height 2") == ""
    expect read_file("a/index.json")
      == `{"generation":0,"width":4,"height":2,"padding":1,"pictures":{},"icons":{}}` + "\n"
    expect read_file_bytes("a/sheet-4.rgba") == List.filled(32, u8(0))
    expect ok("list") == ""
  })
}

test "init leaves a folder that's in use alone" with scenarios {
  with_tool(() => {
    _ = ok("init --width 4 --height 2")
    expect run_command("a init") == refusal("there's an atlas in that folder already")
    write_file("b/sheet-1024.rgba", "mine")
    expect run_command("b init") == refusal("a new atlas needs an empty folder")
    expect read_file("b/sheet-1024.rgba") == "mine"
    expect run_command("c init --width 0").exit_code == 2
  })
}

test "a missing or damaged atlas is reported" with scenarios {
  with_tool(() => {
    expect run_command("a list") == refusal("there's no atlas in that folder; `init` makes one")
    write_file("a/index.json", "\{")
    expect run_command("a list").stderr.contains("index.json is damaged")
  })
}

test "whatever fails, init makes a whole atlas or none" with scenarios {
  with_tool(() => check_all_or_nothing("a init --width 4 --height 2", reads: ["a list"]))
}

test "of two inits at once, one is refused" with scenarios {
  with_tool(() => check_concurrent("a init --width 4 --height 2", "a init --width 2 --height 2"))
}

test "an init that fills the disk removes the files that it made" with scenarios {
  with_tool(() => {
    set_free_bytes(100_000)
    expect warned("init --width 1000 --height 100", "the disk is full") == (1, [])
    expect snapshot_of("a").is_empty()
    _ = ok("init --width 100 --height 100")
  })
}

// Leaves a sheet of 4 by 4 whose pictures would fit a narrower one, and writes a new pen that
// wouldn't, and that doesn't fit beside the old one.
fn need_a_detour() {
  _ = ok("init --width 4 --height 4 --padding 0")
  _ = put("pen", square(3, "a"))
  _ = put("ink", square(1, "z"))
  write_file("pen.pam", gray(4, 3, "b"))
}

test "a save keeps the width by way of a narrower sheet, as previewers follow" with scenarios {
  with_tool(() => {
    need_a_detour()
    var process = start_previewer()
    saving = start_command("a save --max-side 4 --wait 10s pen.pam")
    for width in [4, 3] {
      expect saving.wait_for_exit(7s) is none
      replace(edit process, start_previewer()).close_input()
      expect index.decode(process.stdout()).extent() == Extent { width, height: 4 }
    }

    expect saving.wait_for_exit(100ms) == 0 and saving.stderr() == ""

    // The ink was elsewhere on the narrower sheet, but ends where it began.
    expect saving.stdout().starts_with("changed 1 icon, drew 1 picture, moved 0\n")
    expect ok("list") == "ink 1x1+3+0\npen 4x3+0+1\n"
    expect ok("check") == "checked 2 pictures\n"
  })
}

test "a previewer that doesn't follow stops a detour while the sheet has its size" with scenarios {
  with_tool(() => {
    need_a_detour()
    before = (ok("list"), read_file("a/sheet-4.rgba"))
    process = start_previewer()
    expect run_command("a save --max-side 4 pen.pam")
      == CommandResult { exit_code: 1, stderr: full_while_held_at(4) }
    expect (ok("list"), read_file("a/sheet-4.rgba")) == before
    expect ok("reclaim").contains("on a sheet of 4x4")

    process.close_input()
    expect process.wait_for_exit(1s) == 0
    expect ok("save --max-side 4 pen.pam").contains("on a sheet of 4x4")
  })
}

test "a previewer that stops following halfway leaves the old icons on a narrower sheet"
    with scenarios {
  with_tool(() => {
    need_a_detour()
    var process = start_previewer()
    saving = start_command("a save --max-side 4 --wait 10s pen.pam")
    expect saving.wait_for_exit(7s) is none
    replace(edit process, start_previewer()).close_input()
    expect saving.wait_for_exit(11s) == 1
    expect saving.stderr()
      == "iconsheet: sheet-4.rgba is still held; run `save` again once its previewer has gone\n"
    expect ok("export pen") == square(3, "a") and ok("reclaim").contains("on a sheet of 3x4")

    process.close_input()
    expect process.wait_for_exit(1s) == 0
    expect ok("save --max-side 4 pen.pam").contains("on a sheet of 4x4")
  })
}

test "whatever fails while a save goes to a new sheet, the icons are the old ones or the new"
    with scenarios {
  with_tool(() => {
    need_a_detour()
    if each(true, false) { write_file("pen.pam", square(3, "b")) }
    check_all_or_nothing("a save --max-side 4 pen.pam", reads: ["a export pen", "a export ink"])
  })
}

test "a save at its limit and another command act as if one ran after the other" with scenarios {
  with_tool(() => {
    need_a_detour()
    write_file("jar.pam", square(2, "c"))
    check_concurrent(
      "a save --max-side 4 pen.pam",
      each("a save --max-side 4 jar.pam", "a export pen"),
      reads: ["a export pen", "a export jar"],
    )
  })
}

test "a detour keeps a picture that no icon names yet, and that the save uses" with scenarios {
  with_tool(() => {
    need_a_detour()
    var edited = index.decode(read_file("a/index.json") else panic("there's no index"))
    _ = edited.icons.swap_remove("ink")
    write_file("a/index.json", edited.encode())
    expect ok("save --max-side 4 pen.pam ink.pam").starts_with("changed 2 icons, drew 1 picture")
    expect ok("check") == "checked 2 pictures\n"
  })
}

// Leaves a strip across the middle of a sheet that's 11 wide, and nine dots around it. Writes a
// slab that has all ten in its way, wherever it goes.
fn crowd_sheet(height: Int = 11) {
  strip = ("strip", "S".repeat(44), Rect { x: 0, y: 5, width: 11, height: 1 })
  var icons: List<Placed> = [strip]
  spots = [(0, 2), (5, 2), (10, 3), (2, 4), (7, 4), (1, 6), (6, 7), (9, 7), (4, 8)]
  for i, letter in "bcdefghij".char_list() {
    icons.push(dot("{letter}", "{letter}", spots[i].0, spots[i].1))
  }

  write_atlas(Extent { width: 11, height }, 0, icons)
  write_file("slab.pam", gray(11, 9, "X"))
}

test "at its limit, a save clears a place though a picture needs every column" with scenarios {
  with_tool(() => {
    crowd_sheet()
    expect ok("save --max-side 11 slab.pam").lines() == [
      "changed 1 icon, drew 1 picture, moved 10",
      "reclaimed 10 areas of 20 pixels",
      "11 icons and 11 pictures on a sheet of 11x11: 98.3% packed, 0.0% held, 1.6% vacant",
    ]

    write_file("slab.pam", gray(11, 9, "Y"))
    expect run_command("a save --max-side 11 slab.pam") == full_at(11)
    expect ok("check") == "checked 11 pictures\n"
  })
}

test "previewers get a wait for each switch that clears a place" with scenarios {
  with_tool(() => {
    // The shorter sheet needs rows for its moves, and so first switches to a copy of its index.
    (height, switches) = each((11, 1), (9, 2))
    crowd_sheet(height)
    var process = start_previewer()
    saving = start_command("a save --max-side 11 --wait 10s slab.pam")
    for _ in 0..switches {
      expect saving.wait_for_exit(7s) is none
      replace(edit process, start_previewer()).close_input()
    }

    expect saving.wait_for_exit(1s) == 0
    expect saving.stdout().starts_with("changed 1 icon, drew 1 picture, moved 10\n")
    expect ok("check") == "checked 11 pictures\n"
  })
}

test "a previewer that doesn't follow keeps its pixels, and the sheet its size" with scenarios {
  with_tool(() => {
    height = each(11, 9)
    crowd_sheet(height)
    ink = ink_on("sheet-11.rgba")
    process = start_previewer()
    for _ in 0..2 {
      expect run_command("a save --max-side 11 slab.pam")
        == CommandResult { exit_code: 1, stderr: full_while_held_at(11) }
      expect ok("reclaim").contains("10 icons and 10 pictures on a sheet of 11x{height}")
      expect ink_on("sheet-11.rgba").starts_with(ink)
    }

    saving = start_command("a save --max-side 11 --wait 1m slab.pam")
    expect saving.wait_for_exit(30s) is none
    process.close_input()
    expect saving.wait_for_exit(1s) == 0
    expect ok("check") == "checked 11 pictures\n"
  })
}

test "a previewer that stops following after rows were added leaves the old icons on them"
    with scenarios {
  with_tool(() => {
    crowd_sheet(height: 9)
    var process = start_previewer()
    saving = start_command("a save --max-side 11 --wait 10s slab.pam")
    expect saving.wait_for_exit(7s) is none
    replace(edit process, start_previewer()).close_input()
    expect saving.wait_for_exit(11s) == 1
    expect saving.stderr()
      == "iconsheet: sheet-11.rgba is still held; run `save` again once its previewer has gone\n"
    expect ok("reclaim").contains("10 icons and 10 pictures on a sheet of 11x11")

    process.close_input()
    expect process.wait_for_exit(1s) == 0
    expect ok("save --max-side 11 slab.pam").starts_with("changed 1 icon, drew 1 picture, moved 0")
  })
}

test "whatever fails while a place is cleared, the icons are the old ones or the new"
    with scenarios {
  with_tool(() => {
    crowd_sheet(each(11, 9))
    reads: List<Text> = ["a export slab", "a export strip", "a check"]
    check_all_or_nothing("a save --max-side 11 slab.pam", reads: reads)
  })
}

test "a save that clears a place and another command act as if one ran after the other"
    with scenarios {
  with_tool(() => {
    crowd_sheet()
    other = each("a remove strip", "a export strip")
    check_concurrent("a save --max-side 11 slab.pam", other, reads: ["a export slab", "a check"])
  })
}

test "each step that clears a place gets a wait of its own" with scenarios {
  with_tool(() => {
    need_two_steps(length: 11)
    var process = start_previewer()
    saving = start_command("a save --max-side 25 --wait 10s bar.pam rod.pam")
    for _ in 0..2 {
      expect saving.wait_for_exit(7s) is none
      replace(edit process, start_previewer()).close_input()
    }

    expect saving.wait_for_exit(1s) == 0
    expect saving.stdout().starts_with("changed 2 icons, drew 2 pictures, moved 10\n")
  })
}

test "with no previewer, a save goes to a narrower sheet and back, and reports no move"
    with scenarios {
  with_tool(() => {
    pen = ("pen", "P".repeat(36), Rect { x: 0, y: 0, width: 3, height: 3 })
    write_atlas(Extent { width: 4, height: 4 }, 0, [pen, dot("ink", "I", 3, 0)])
    expect put_within(4, "pen", rgba(4, 3, "Q".repeat(48))).lines() == [
      "changed 1 icon, drew 1 picture, moved 0",
      "reclaimed 0 areas of 0 pixels",
      "2 icons and 2 pictures on a sheet of 4x4: 81.2% packed, 0.0% held, 18.7% vacant",
    ]
  })
}
