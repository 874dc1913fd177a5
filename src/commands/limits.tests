// Saves with --max-side that grow up to it, go to a new sheet, or are refused.
import server/scenarios { CommandResult, run_command, start_command, write_file }
import ../rect { Extent }
import ./atlases { Placed, dot, fill_small_sheet, write_atlas }
import ./tool {
  full_at, full_while_held_at, gray, names_in_atlas, ok, put, put_within, refusal, snapshot_of,
  square, start_previewer, warned, with_tool,
}

test "a sheet grows as far as --max-side, which isn't remembered" with scenarios {
  with_tool(() => {
    _ = ok("init --width 8 --height 8 --padding 0")
    write_file("big.pam", gray(8, 8, "B"))
    write_file("row.pam", gray(8, 1, "R"))
    write_file("dot.pam", gray(1, 1, "D"))
    write_file("pole.pam", gray(1, 9, "P"))
    expect ok("save --max-side 9 big.pam row.pam").lines() == [
      "changed 2 icons, drew 2 pictures, moved 0",
      "reclaimed 0 areas of 0 pixels",
      "2 icons and 2 pictures on a sheet of 8x9: 100.0% packed, 0.0% held, 0.0% vacant",
    ]
    expect ok("save --max-side 9 dot.pam").lines() == [
      "changed 1 icon, drew 1 picture, moved 0",
      "reclaimed 0 areas of 0 pixels",
      "3 icons and 3 pictures on a sheet of 9x9: 90.1% packed, 0.0% held, 9.8% vacant",
    ]

    before = snapshot_of("a")
    expect run_command("a save --max-side 9 pole.pam") == full_at(9)
    expect run_command("a save --max-side 8 dot.pam")
      == refusal("the sheet is 9x9, already over 8; run `compact --width 8` first")
    for limit in [0, -1, rect.max_side + 1] {
      expect run_command("a save --max-side {limit} dot.pam").exit_code == 2
    }

    expect snapshot_of("a") == before
    expect ok("save pole.pam").lines() == [
      "changed 1 icon, drew 1 picture, moved 0",
      "reclaimed 0 areas of 0 pixels",
      "4 icons and 4 pictures on a sheet of 9x12: 75.9% packed, 0.0% held, 24.0% vacant",
    ]
  })
}

test "padding counts against --max-side" with scenarios {
  with_tool(() => {
    write_atlas(Extent { width: 3, height: 2 }, 1, [])
    write_file("big.pam", gray(8, 8, "B"))
    expect run_command("a save --max-side 9 big.pam") == full_at(9)
    expect ok("save --max-side 10 big.pam").contains("on a sheet of 10x10")
  })
}

test "either side may be the one that's over --max-side already" with scenarios {
  with_tool(() => {
    _ = ok("init {each("--width 9 --height 1", "--width 1 --height 9")} --padding 0")
    write_file("dot.pam", gray(1, 1, "D"))
    expect warned("save --max-side 8 dot.pam", "already") == (1, [])
    _ = ok("compact --width 8")
    expect ok("save --max-side 8 dot.pam").contains("on a sheet of 8x1")
  })
}

test "at its limit, a save gives a new picture the room of the one that it replaces"
    with scenarios {
  with_tool(() => {
    _ = ok("init --width 4 --height 5 --padding 0")
    _ = put("pen", square(4, "a"))
    _ = put("ink", square(1, "z"))
    for (letter, sheet) in [("b", "5x5: 68.0%"), ("c", "4x5: 85.0%"), ("d", "5x5: 68.0%")] {
      report = put_within(5, "pen", square(4, letter)).lines().map(line => "{line}")
      expect report[..2]
        == ["changed 1 icon, drew 1 picture, moved 0", "reclaimed 0 areas of 0 pixels"]
      expect report[2].starts_with("2 icons and 2 pictures on a sheet of {sheet} packed")
      expect ok("list") == "ink 1x1+0+4\npen 4x4+0+0\n"
      expect (ok("export pen"), ok("export ink")) == (square(4, letter), square(1, "z"))
      expect names_in_atlas().size == 2
    }
  })
}

test "a replaced picture that another icon shares still needs its room" with scenarios {
  with_tool(() => {
    fill_small_sheet()
    _ = put("ink", square(2, "a"))
    write_file("pen.pam", square(2, "b"))
    expect run_command("a save --max-side 3 pen.pam") == full_at(3)
    expect put_within(4, "pen", square(2, "b")).contains("on a sheet of 2x4")
  })
}

test "a damaged picture is mended in its own room, and doesn't count as moved" with scenarios {
  with_tool(() => {
    fill_small_sheet()
    write_file("a/sheet-2.rgba", "X".repeat(16))
    expect ok("save --max-side 3 pen.pam").starts_with("changed 0 icons, drew 1 picture, moved 0\n")
    expect ok("check") == "checked 1 picture\n"
  })
}

test "at its limit, a save moves any number of pictures" with scenarios {
  with_tool(() => {
    // Each of twelve dots is in the way of any large picture.
    var dots = List<Placed>()
    for i, letter in "bcdefghijklm".char_list() {
      dots.push(dot("{letter}", "{letter}", i + 1, i + 1))
    }

    write_atlas(Extent { width: 14, height: 14 }, 0, dots)
    expect put_within(14, "jar", square(13, "z")).lines() == [
      "changed 1 icon, drew 1 picture, moved 12",
      "reclaimed 0 areas of 0 pixels",
      "13 icons and 13 pictures on a sheet of 13x14: 99.4% packed, 0.0% held, 0.5% vacant",
    ]
    expect ok("check") == "checked 13 pictures\n"
  })
}

test "a move that a previewer didn't follow counts only if the picture ends elsewhere"
    with scenarios {
  with_tool(() => {
    write_atlas(Extent { width: 4, height: 4 }, 0, [dot("b", "B", 1, 1), dot("c", "C", 0, 3)])
    _ = start_previewer()
    report = put_within(4, "jar", square(3, "j"))
    expect ok("list") == "b 1x1+1+3\nc 1x1+0+3\njar 3x3+0+0\n"
    expect report.starts_with("changed 1 icon, drew 1 picture, moved 1\n")
  })
}

test "a save doesn't pass over a held width to one that's over its limit" with scenarios {
  with_tool(() => {
    _ = ok("init --width 10 --height 1 --padding 0")
    _ = start_previewer()
    _ = warned("compact --width 8", "held")
    _ = put("pen", gray(8, 10, "a"))
    expect put_within(10, "ink", square(1, "b")).contains("on a sheet of 9x10")
    expect ok("list") == "ink 1x1+8+0\npen 8x10+0+0\n"
  })
}

test "a save at its limit waits for a width or a gap that a previewer holds" with scenarios {
  with_tool(() => {
    _ = ok("init --width 4 --height 4 --padding 0")
    holds_width = each(true, false)
    _ = put("pen", gray(if holds_width { 3 } else { 4 }, 2, "a"))
    process = start_previewer()
    if holds_width {
      _ = warned("compact --width 3", "held")
    } else {
      _ = put("pen", gray(4, 2, "b"))
    }

    // There's no point in waiting for this one.
    write_file("ink.pam", gray(4, 3, "c"))
    hopeless = start_command("a save --max-side 4 --wait 1m ink.pam")
    expect hopeless.wait_for_exit(1s) == 1 and hopeless.stderr() == full_at(4).stderr

    before = snapshot_of("a")
    write_file("ink.pam", gray(4, 2, "c"))
    expect run_command("a save --max-side 4 ink.pam")
      == CommandResult { exit_code: 1, stderr: full_while_held_at(4) }
    expect snapshot_of("a") == before

    saving = start_command("a save --max-side 4 --wait 1m ink.pam")
    expect saving.wait_for_exit(30s) is none
    process.close_input()
    expect saving.wait_for_exit(1s) == 0 and saving.stdout().contains("on a sheet of 4x4")
    expect ok("check") == "checked 2 pictures\n"
  })
}

test "pictures that fill a sheet at its limit can't be redrawn without overwriting them"
    with scenarios {
  with_tool(() => {
    fill_small_sheet()
    write_file("pen.pam", square(2, "b"))
    before = snapshot_of("a")
    expect run_command("a save --max-side 2 pen.pam") == full_at(2)
    expect snapshot_of("a") == before
  })
}
