// Saves at their limit that keep the sheet's width, by way of a narrower sheet.
import server/scenarios {
  CommandResult, check_all_or_nothing, check_concurrent, read_file, run_command, start_command,
  write_file,
}
import ../index
import ../rect { Extent, Rect }
import ./atlases { dot, write_atlas }
import ./tool {
  full_while_held_at, gray, ok, put, put_within, rgba, square, start_previewer, with_tool,
}

// Leaves a sheet of 4 by 4 whose pictures would fit a narrower one, and writes a new pen that
// wouldn't, and that doesn't fit beside the old one.
fn need_a_detour() {
  _ = ok("init --width 4 --height 4 --padding 0")
  _ = put("pen", square(3, "a"))
  _ = put("ink", square(1, "z"))
  write_file("pen.pam", gray(4, 3, "b"))
}

test "with no previewer, a save goes to a narrower sheet and back, and reports no move"
    with scenarios {
  with_tool(() => {
    pen = ("pen", "P".repeat(36), Rect { x: 0, y: 0, width: 3, height: 3 })
    write_atlas(Extent { width: 4, height: 4 }, 0, [pen, dot("ink", "I", 3, 0)])
    expect put_within(4, "pen", rgba(4, 3, "Q".repeat(48))).lines() == [
      "changed 1 icon, drew 1 picture, moved 0",
      "reclaimed 0 areas of 0 pixels",
      "2 icons and 2 pictures on a sheet of 4x4: 81.2% packed, 0.0% held, 18.7% vacant",
    ]
  })
}

test "a detour keeps a picture that no icon names yet, and that the save uses" with scenarios {
  with_tool(() => {
    need_a_detour()
    var edited = index.decode(read_file("a/index.json") else panic("there's no index"))
    _ = edited.icons.swap_remove("ink")
    write_file("a/index.json", edited.encode())
    expect ok("save --max-side 4 pen.pam ink.pam").starts_with("changed 2 icons, drew 1 picture")
    expect ok("check") == "checked 2 pictures\n"
  })
}

test "a save keeps the width by way of a narrower sheet, as previewers follow" with scenarios {
  with_tool(() => {
    need_a_detour()
    var process = start_previewer()
    saving = start_command("a save --max-side 4 --wait 10s pen.pam")
    for width in [4, 3] {
      expect saving.wait_for_exit(7s) is none
      replace(edit process, start_previewer()).close_input()
      expect index.decode(process.stdout()).extent() == Extent { width, height: 4 }
    }

    expect saving.wait_for_exit(100ms) == 0 and saving.stderr() == ""

    // The ink was elsewhere on the narrower sheet, but ends where it began.
    expect saving.stdout().starts_with("changed 1 icon, drew 1 picture, moved 0\n")
    expect ok("list") == "ink 1x1+3+0\npen 4x3+0+1\n"
    expect ok("check") == "checked 2 pictures\n"
  })
}

test "a previewer that doesn't follow stops a detour while the sheet has its size" with scenarios {
  with_tool(() => {
    need_a_detour()
    before = (ok("list"), read_file("a/sheet-4.rgba"))
    process = start_previewer()
    expect run_command("a save --max-side 4 pen.pam")
      == CommandResult { exit_code: 1, stderr: full_while_held_at(4) }
    expect (ok("list"), read_file("a/sheet-4.rgba")) == before
    expect ok("reclaim").contains("on a sheet of 4x4")

    process.close_input()
    expect process.wait_for_exit(1s) == 0
    expect ok("save --max-side 4 pen.pam").contains("on a sheet of 4x4")
  })
}

test "a previewer that stops following halfway leaves the old icons on a narrower sheet"
    with scenarios {
  with_tool(() => {
    need_a_detour()
    var process = start_previewer()
    saving = start_command("a save --max-side 4 --wait 10s pen.pam")
    expect saving.wait_for_exit(7s) is none
    replace(edit process, start_previewer()).close_input()
    expect saving.wait_for_exit(11s) == 1
    expect saving.stderr()
      == "iconsheet: sheet-4.rgba is still held; run `save` again once its previewer has gone\n"
    expect ok("export pen") == square(3, "a") and ok("reclaim").contains("on a sheet of 3x4")

    process.close_input()
    expect process.wait_for_exit(1s) == 0
    expect ok("save --max-side 4 pen.pam").contains("on a sheet of 4x4")
  })
}

test "whatever fails while a save goes to a new sheet, the icons are the old ones or the new"
    with scenarios {
  with_tool(() => {
    need_a_detour()
    if each(true, false) { write_file("pen.pam", square(3, "b")) }
    check_all_or_nothing("a save --max-side 4 pen.pam", reads: ["a export pen", "a export ink"])
  })
}

test "a save at its limit and another command act as if one ran after the other" with scenarios {
  with_tool(() => {
    need_a_detour()
    write_file("jar.pam", square(2, "c"))
    check_concurrent(
      "a save --max-side 4 pen.pam",
      each("a save --max-side 4 jar.pam", "a export pen"),
      reads: ["a export pen", "a export jar"],
    )
  })
}
