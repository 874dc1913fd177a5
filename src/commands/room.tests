// Saves that have to move a few pictures, or enlarge the sheet.
import server/scenarios {
  becomes_true, check_all_or_nothing, read_file, read_file_bytes, run_command, start_command,
  write_file,
}
import ../rect { Extent }
import ./atlases {
  dot, fill_small_sheet, fragment_sheet, fragmented_reads, need_two_steps, write_atlas,
}
import ./tool {
  ink_on, ok, put, set_free_bytes, snapshot_of, square, start_previewer, warned, with_tool,
}

test "a move opens space, so that the sheet needn't grow" with scenarios {
  with_tool(() => {
    fragment_sheet()
    expect ok("save jar.pam").starts_with("changed 1 icon, drew 1 picture, moved 1\n")
    expect ok("list") == "ink 1x1+2+0\njar 2x2+0+0\npen 1x1+3+0\n"
    expect ok("export pen") == square(1, "a")
  })
}

test "the area that a move leaves is reported as reclaimed" with scenarios {
  with_tool(() => {
    write_atlas(Extent { width: 4, height: 2 }, 0, [dot("pen", "P", 0, 0), dot("ink", "I", 2, 0)])
    expect put("jar", square(2, "J")).lines() == [
      "changed 1 icon, drew 1 picture, moved 1",
      "reclaimed 1 area of 1 pixel",
      "3 icons and 3 pictures on a sheet of 4x2: 75.0% packed, 0.0% held, 25.0% vacant",
    ]
  })
}

test "whatever fails during a move, every icon looks as it did" with scenarios {
  with_tool(() => {
    fragment_sheet()
    check_all_or_nothing("a save jar.pam", reads: fragmented_reads)
  })
}

test "a save waits for a previewer to follow a move" with scenarios {
  with_tool(() => {
    fragment_sheet()
    process = start_previewer()
    saving = start_command("a save --wait 1m jar.pam")
    expect becomes_true(5s, () => ok("list") == "ink 1x1+2+0\npen 1x1+3+0\n")

    process.close_input()
    expect saving.wait_for_exit(5s) == 0
    expect saving.stdout().contains("on a sheet of 4x2")
  })
}

test "the sheet grows if a previewer doesn't follow a move" with scenarios {
  with_tool(() => {
    fragment_sheet()
    _ = start_previewer()
    expect ok("save jar.pam").contains("on a sheet of 4x3")
    expect ink_on("sheet-4.rgba").starts_with("aaaabbbbaaaa")
  })
}

test "a save gives previewers as long as --wait says, and no longer" with scenarios {
  with_tool(() => {
    fragment_sheet()
    _ = start_previewer()
    saving = start_command("a save --wait 10s jar.pam")
    expect saving.wait_for_exit(9s) is none
    expect saving.wait_for_exit(2s) == 0
  })
}

test "the steps of a save's usual moves share one wait" with scenarios {
  with_tool(() => {
    need_two_steps(length: 5)
    var process = start_previewer()
    saving = start_command("a save --wait 10s bar.pam rod.pam")
    expect saving.wait_for_exit(7s) is none
    replace(edit process, start_previewer()).close_input()
    expect saving.wait_for_exit(2s) is none
    expect saving.wait_for_exit(2s) == 0
    expect saving.stdout().starts_with("changed 2 icons, drew 2 pictures, moved 4\n")
    expect saving.stdout().contains("on a sheet of 25x32")
  })
}

test "a full sheet gets taller in place, and wider in a new file" with scenarios {
  with_tool(() => {
    fill_small_sheet()
    expect put("ink", square(1, "b")).contains("on a sheet of 2x3")
    expect ink_on("sheet-2.rgba") == "a".repeat(16) + "bbbb"

    expect put("jar", square(3, "c")).contains("on a sheet of 3x7")
    expect ok("list") == "ink 1x1+0+2\njar 3x3+0+3\npen 2x2+0+0\n"
    expect (ok("export pen"), ok("export ink")) == (square(2, "a"), square(1, "b"))
    expect read_file_bytes("a/sheet-2.rgba") is none
  })
}

test "whatever fails while the sheet grows, the icons are the old ones or the new" with scenarios {
  with_tool(() => {
    fill_small_sheet()
    write_file("ink.pam", square(each(1, 3), "b"))
    check_all_or_nothing("a save ink.pam", reads: ["a export pen", "a export ink"])
  })
}

test "reclaim gives back the rows or the file that an interrupted save added" with scenarios {
  with_tool(() => {
    fill_small_sheet()
    write_file("ink.pam", square(each(1, 3), "b"))
    _ = simulate(only: [:crash, :power_loss], () => run_command("a save ink.pam"))

    _ = ok("reclaim")
    if ok("list") == "pen 2x2+0+0\n" {
      expect read_file("a/sheet-2.rgba") == "a".repeat(16)
      expect read_file_bytes("a/sheet-3.rgba") is none
    }
  })
}

test "a save that fills the disk gives back the rows or the sheet that it added" with scenarios {
  with_tool(() => {
    _ = ok("init --width 40 --height 2 --padding 0")
    _ = put("pen", square(2, "a"))
    write_file("ink.pam", square(each(40, 41), "b"))
    before = snapshot_of("a")

    set_free_bytes(3000)
    expect warned("save ink.pam", "the disk is full") == (1, [])
    expect snapshot_of("a") == before
  })
}
