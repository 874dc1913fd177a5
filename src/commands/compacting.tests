// The `compact` command.
import sim
import server/scenarios { check_all_or_nothing, read_file, run_command, start_command, write_file }
import ../rect { Extent, Rect }
import ./atlases { dot, fragment_sheet, fragmented_reads, write_atlas }
import ./tool {
  ink_on, names_in_atlas, ok, put, snapshot_of, square, start_previewer, warned, with_tool,
}

fn write_lone_pen() {
  pen = ("pen", "AAAABBBB", Rect { x: 3, y: 3, width: 2, height: 1 })
  write_atlas(Extent { width: 6, height: 5 }, 1, [pen])
}

// Five dots on a sheet of 2 by 6. The icon twin shares a's, and d's is damaged.
fn write_scattered_dots() {
  dots = [
    dot("a", "A", 1, 0),
    dot("b", "B", 0, 2),
    dot("c", "C", 1, 3),
    dot("d", "D", 0, 5),
    dot("e", "E", 1, 5),
    dot("twin", "A", 1, 0),
  ]
  write_atlas(Extent { width: 2, height: 6 }, 0, dots)
  pixels = read_file("a/sheet-2.rgba") else panic("there's no sheet")
  write_file("a/sheet-2.rgba", pixels.replace("DDDD", "XDDD"))
}

test "compact chooses a width, or takes any that isn't too narrow" with scenarios {
  with_tool(() => {
    write_lone_pen()
    packed = "1 icon and 1 picture on a sheet of 4x3: 100.0% packed, 0.0% held, 0.0% vacant"
    expect ok("compact").lines() == ["compacted 6x5 to 4x3", packed]
    before = snapshot_of("a")
    expect ok("compact").lines() == ["already compact", packed]
    expect warned("compact --width 3", "narrow") == (1, [])
    for width in [0, -1, rect.max_side + 1] {
      expect run_command("a compact --width {width}").exit_code == 2
    }

    expect snapshot_of("a") == before
    expect ok("compact --width 7").lines() == [
      "compacted 4x3 to 7x3",
      "1 icon and 1 picture on a sheet of 7x3: 57.1% packed, 0.0% held, 42.8% vacant",
    ]
    expect ok("export pen")
      == "P7\nWIDTH 2\nHEIGHT 1\nDEPTH 4\nMAXVAL 255\nTUPLTYPE RGB_ALPHA\nENDHDR\nAAAABBBB"
    expect names_in_atlas() == ["index.json", "sheet-7.rgba"]
  })
}

test "compact can keep the width, and carries shared and damaged pictures over" with scenarios {
  with_tool(() => {
    write_scattered_dots()
    packed = "6 icons and 5 pictures on a sheet of 2x3: 83.3% packed, 0.0% held, 16.6% vacant"
    expect ok("compact --width 2").lines() == ["compacted 2x6 to 2x3", packed]
    expect warned("check", "damaged") == (1, ["d is damaged"])
    expect ink_on("sheet-2.rgba").contains("XDDD")
    expect names_in_atlas() == ["index.json", "sheet-2.rgba"]

    before = snapshot_of("a")
    expect ok("compact --width 2").lines() == ["already compact", packed]
    expect snapshot_of("a") == before
  })
}

test "an empty atlas is compacted to one row" with scenarios {
  with_tool(() => {
    write_atlas(Extent { width: 3, height: 2 }, 1, [])
    (options, sheet) = each(("", "1x1"), (" --width 3", "3x1"), (" --width 9", "9x1"))
    expect ok("compact{options}").lines() == [
      "compacted 3x2 to {sheet}",
      "0 icons and 0 pictures on a sheet of {sheet}: 0.0% packed, 0.0% held, 100.0% vacant",
    ]
    expect ok("compact{options}").starts_with("already compact\n")
  })
}

test "a picture that needs every column is compacted by way of a wider sheet" with scenarios {
  with_tool(() => {
    strip = ("strip", "S".repeat(16), Rect { x: 0, y: 1, width: 4, height: 1 })
    write_atlas(Extent { width: 4, height: 3 }, 0, [strip])
    expect ok("compact --width 4").lines() == [
      "compacted 4x3 to 4x1",
      "1 icon and 1 picture on a sheet of 4x1: 100.0% packed, 0.0% held, 0.0% vacant",
    ]
  })
}

test "compact gives the old sheet back as soon as its previewer has followed" with scenarios {
  with_tool(() => {
    write_scattered_dots()
    process = start_previewer()
    width = each(2, 5)
    compaction = start_command("a compact --width {width} --wait 1m")
    expect compaction.wait_for_exit(30s) is none

    process.close_input()
    expect compaction.wait_for_exit(1s) == 0 and compaction.stderr() == ""
    expect names_in_atlas() == ["index.json", "sheet-{width}.rgba"]
  })
}

test "a previewer can follow both switches of a compaction that keeps the width" with scenarios {
  with_tool(() => {
    write_scattered_dots()
    var process = start_previewer()
    compaction = start_command("a compact --width 2 --wait 10s")
    for _ in 0..2 {
      // Each switch gets a wait of its own.
      expect compaction.wait_for_exit(7s) is none
      expect read_file("a/index.json") != process.stdout()
      replace(edit process, start_previewer()).close_input()
    }

    expect compaction.wait_for_exit(100ms) == 0 and compaction.stderr() == ""
    expect names_in_atlas() == ["index.json", "sheet-2.rgba"]
  })
}

test "a previewer that stays behind keeps its sheet, and compact only warns" with scenarios {
  with_tool(() => {
    write_scattered_dots()
    sheet = read_file("a/sheet-2.rgba")
    process = start_previewer()
    compaction = start_command("a compact --width 1")
    expect compaction.wait_for_exit(900ms) is none
    expect compaction.wait_for_exit(1s) == 0
    expect compaction.stdout().starts_with("compacted 2x6 to 1x5\n")
    expect compaction.stderr()
      == "iconsheet: sheet-2.rgba is still held; run `reclaim` once its previewer has gone\n"

    // The first needs another width on the way, and the second would have made the sheet 2 wide.
    _ = ok("remove b")
    expect warned("compact --width 1", "held").1[0] == "compacted 1x5 to 1x4"
    expect put("jar", square(2, "j")).contains("on a sheet of 3x")
    expect read_file("a/sheet-2.rgba") == sheet

    process.close_input()
    expect process.wait_for_exit(1s) == 0
    _ = ok("reclaim")
    expect names_in_atlas() == ["index.json", "sheet-3.rgba"]
  })
}

test "a hold on the very width that's needed stops compact, until it ends" with scenarios {
  with_tool(() => {
    write_scattered_dots()
    sheet = read_file("a/sheet-2.rgba")
    process = start_previewer()
    for _ in 0..2 { expect warned("compact --width 2", "held") == (1, []) }
    expect read_file("a/sheet-2.rgba") == sheet

    process.close_input()
    expect process.wait_for_exit(1s) == 0
    expect ok("compact --width 2").starts_with("compacted 1x5 to 2x3\n")
    expect names_in_atlas() == ["index.json", "sheet-2.rgba"]
  })
}

test "a compaction that keeps the width shows previewers no wider sheet" with scenarios {
  with_tool(() => {
    write_scattered_dots()
    _ = start_previewer()
    expect warned("compact --width 2", "held") == (1, [])
    expect ok("reclaim").contains("on a sheet of 1x5")
  })
}

test "the sheet in between is wider only if each narrower one is held or too narrow"
    with scenarios {
  with_tool(() => {
    // The pen needs 4 columns with its padding.
    write_lone_pen()
    (held, between) = each(("", 5), ("4", 5), ("5", 4), ("4 5", 7), ("4 5 7", 8))
    for width in held.words() {
      _ = run_command("a compact --width {width}")
      _ = start_previewer()
    }

    _ = run_command("a compact --width 6")
    _ = put("jar", square(4, "j"))
    _ = ok("remove jar")
    _ = start_previewer()
    expect warned("compact --width 6", "held") == (1, [])
    expect ok("reclaim").contains("on a sheet of {between}x3")
  })
}

test "compact chooses a width that no previewer holds, if one is as good" with scenarios {
  with_tool(() => {
    write_scattered_dots()
    _ = ok("remove a twin")
    _ = ok("compact --width 2")
    _ = put("jar", square(2, "j"))
    _ = ok("remove jar")
    process = start_previewer()
    expect warned("compact", "held").1[0] == "compacted 2x4 to 1x4"

    process.close_input()
    expect process.wait_for_exit(1s) == 0
    expect ok("compact").starts_with("already compact\n")
    expect names_in_atlas() == ["index.json", "sheet-1.rgba"]
  })
}

test "whatever fails during a compaction, every icon looks as it did" with scenarios {
  with_tool(() => {
    fragment_sheet()
    check_all_or_nothing("a compact{each("", " --width 4")}", reads: fragmented_reads)
  })
}

test "wherever a reader pauses, compactions don't change what it gets" with scenarios {
  with_tool(() => {
    write_scattered_dots()
    operation = each(1..=20)
    (exported, compacted) = sim.pause_at_file_operation(
      operation,
      1m,
      () => ok("export c"),
      _ => for width in [1, 2] { _ = run_command("a compact --width {width} --wait 0s") },
    )

    if operation == 20 { expect compacted is none }  // So no operation was left out.
    expect exported == square(1, "C")
  })
}
