// Saving and removing icons, on a sheet that has room for them.
import server/scenarios {
  CommandResult, check_all_or_nothing, main_host, read_file, run_command, write_file,
}
import ./atlases { fill_small_sheet }
import ./tool { gray, ink_on, ok, put, refusal, rgba, square, warned, with_tool }

test "a changed icon is drawn beside its old self, whose place is then reused" with scenarios {
  with_tool(() => {
    _ = ok("init --width 16 --height 4")
    expect put("pen", square(2, "a") + square(1, "a"))
      .starts_with("changed 1 icon, drew 2 pictures")
    expect ok("list") == "pen 1x1+5+1 2x2+1+1\n"
    expect ok("export pen") == square(1, "a") + square(2, "a")

    _ = put("pen", square(1, "b") + square(2, "b"))
    expect ok("list") == "pen 1x1+12+1 2x2+8+1\n"
    _ = put("pen", square(2, "c"))
    expect ok("list") == "pen 2x2+1+1\n"
    expect ok("export pen") == square(2, "c")
  })
}

test "identical pictures share a rectangle until one of them changes" with scenarios {
  with_tool(() => {
    _ = ok("init --width 8 --height 4")
    _ = put("pen", square(2, "a"))
    expect put("ink", square(2, "a")).starts_with("changed 1 icon, drew 0 pictures")
    expect ok("list") == "ink 2x2+1+1\npen 2x2+1+1\n"
    _ = put("pen", square(2, "b"))
    expect (ok("export ink"), ok("export pen")) == (square(2, "a"), square(2, "b"))
  })
}

test "gray and RGB pictures that look the same are one picture, however it's used" with scenarios {
  with_tool(() => {
    _ = ok("init --width 4 --height 2 --padding 0")
    rgb_header = "P7\nWIDTH 1\nHEIGHT 1\nDEPTH 3\nMAXVAL 255\nTUPLTYPE RGB\nENDHDR\n"
    write_file("gray.pam", gray(1, 1, "A").replace("ENDHDR", "TUPLTYPE GRAYSCALE\nENDHDR"))
    write_file("rgb.pam", rgb_header + "AAA")
    write_file("old/rgb.pam", rgb_header + "BBB")
    reclaimed = "reclaimed 0 areas of 0 pixels"
    sheet = "1 picture on a sheet of 4x2: 12.5% packed, 0.0% held, 87.5% vacant"

    expect ok("save rgb.pam gray.pam").lines()
      == ["changed 2 icons, drew 1 picture, moved 0", reclaimed, "2 icons and {sheet}"]
    expect ok("list") == "gray 1x1+0+0\nrgb 1x1+0+0\n"
    expect ok("save gray.pam").lines()
      == ["changed 0 icons, drew 0 pictures, moved 0", reclaimed, "2 icons and {sheet}"]
    expect warned("save rgb.pam old/rgb.pam", "same") == (1, [])
    expect warned("remove gray absent", "absent")
      == (0, ["removed 1 icon", reclaimed, "1 icon and {sheet}"])

    key = `"abc24a0f79a4975f39aae48cd1a16ecd923f907f094f7c4979b8a4c493d282f9"`
    expect ok("hold")
      == `{"generation":2,"width":4,"height":2,"padding":0,"pictures":{`
        + key
        + `:{"x":0,"y":0,"width":1,"height":1}},"icons":{"rgb":[`
        + key
        + "]}}\n"
  })
}

test "saving an unchanged icon leaves the index alone" with scenarios {
  with_tool(() => {
    _ = ok("init --width 8 --height 4")
    _ = put("pen", square(2, "a"))
    before = read_file("a/index.json")
    expect put("pen", square(2, "a")).starts_with("changed 0 icons, drew 0 pictures")
    expect read_file("a/index.json") == before
  })
}

test "a save reports what it reclaimed, and how tightly the sheet is packed" with scenarios {
  with_tool(() => {
    _ = ok("init --width 12 --height 4")
    _ = put("pen", square(2, "a"))
    expect put("pen", square(1, "b")).lines() == [
      "changed 1 icon, drew 1 picture, moved 0",
      "reclaimed 1 area of 16 pixels",
      "1 icon and 1 picture on a sheet of 12x4: 18.7% packed, 0.0% held, 81.2% vacant",
    ]
  })
}

test "sizes of one width are ordered by height, and can't repeat" with scenarios {
  with_tool(() => {
    _ = ok("init --width 8 --height 4")
    (short, tall) = (square(1, "a"), square(1, "b").replace("HEIGHT 1", "HEIGHT 2") + "bbbb")
    _ = put("pen", tall + short)
    expect ok("export pen") == short + tall

    write_file("pen.pam", short + tall + short)
    expect run_command("a save pen.pam") == refusal("pen.pam: it has two pictures of 1x1")
  })
}

test "one bad file stops the whole save" with scenarios {
  with_tool(() => {
    _ = ok("init --width 8 --height 4")
    write_file("pen.pam", square(1, "a"))
    (file, contents, reason) = each(
      ("ink.pam", "GIF89a", "it isn't a PAM picture"),
      ("ink.pam", square(1, "a") + square(1, "b"), "it has two pictures of 1x1"),
      ("old/pen.pam", square(1, "b"), "another file has the same icon's name"),
      (".pam", square(1, "b"), "an icon needs a name that can be printed"),
    )
    write_file(file, contents)
    expect run_command("a save pen.pam {file}") == refusal("{file}: {reason}")
    expect run_command("a export pen") == refusal("there's no icon named pen")
  })
}

test "blanks after a picture are ignored, and anything else there stops the save" with scenarios {
  with_tool(() => {
    _ = ok("init --width 4 --height 2 --padding 0")
    (small, large) = (rgba(1, 1, "\n\r\t "), rgba(2, 1, " AAABBB\n"))
    expect put("pen", "{small}\r\n{large} \t\n").lines() == [
      "changed 1 icon, drew 2 pictures, moved 0",
      "reclaimed 0 areas of 0 pixels",
      "1 icon and 2 pictures on a sheet of 4x2: 37.5% packed, 0.0% held, 62.5% vacant",
    ]
    expect ok("export pen") == small + large

    write_file("junk.pam", square(1, "J") + "\nx")
    expect run_command("a save junk.pam")
      == refusal("junk.pam: what comes after a picture isn't another picture")
    write_file("blank.pam", "\n")
    expect run_command("a save blank.pam") == refusal("blank.pam: it isn't a PAM picture")
  })
}

test "damaged pixels are noticed, and saving the icon again mends them" with scenarios {
  with_tool(() => {
    _ = ok("init --width 2 --height 1 --padding 0")
    _ = put("pen", square(1, "a"))
    write_file("a/sheet-2.rgba", "aaaX....")
    expect run_command("a export pen") == refusal("the icon pen is damaged; save it again")
    expect run_command("a check")
      == CommandResult { ..refusal("save the damaged icons again"), stdout: "pen is damaged\n" }

    _ = ok("save pen.pam")
    expect ok("check") == "checked 1 picture\n"
    expect ok("export pen") == square(1, "a")
  })
}

test "a shared picture goes when its last icon is removed" with scenarios {
  with_tool(() => {
    fill_small_sheet()
    _ = put("ink", square(2, "a"))
    expect ok("remove pen").starts_with("removed 1 icon\nreclaimed 0 areas")
    expect ok("export ink") == square(2, "a")

    result = run_command("a remove pen ink")
    expect (result.exit_code, result.stderr) == (0, "iconsheet: there's no icon named pen\n")
    expect result.stdout.starts_with("removed 1 icon\nreclaimed 1 area")
    expect ok("list") == "" and ink_on("sheet-2.rgba") == ""
  })
}

test "removing only icons that aren't there leaves the index alone" with scenarios {
  with_tool(() => {
    fill_small_sheet()
    before = read_file("a/index.json")
    expect run_command("a remove ink").stdout.starts_with("removed 0 icons")
    expect read_file("a/index.json") == before
  })
}

test "whatever fails, every size of every icon in a save switches together" with scenarios {
  with_tool(() => {
    _ = ok("init --width 8 --height 2 --padding 0")
    _ = put("pen", square(1, "a") + square(2, "a"))
    write_file("pen.pam", square(1, "b") + square(2, "b"))
    write_file("ink.pam", square(1, "c"))
    check_all_or_nothing("a save pen.pam ink.pam", reads: ["a export pen", "a export ink"])
  })
}

test "whatever fails, a removal takes all of its icons or none" with scenarios {
  with_tool(() => {
    fill_small_sheet()
    _ = put("ink", square(1, "b"))
    check_all_or_nothing("a remove pen ink", reads: ["a export pen", "a export ink"])
  })
}

test "after a kill or a power cut, reclaim leaves only what the index names" with scenarios {
  with_tool(() => {
    _ = ok("init --width 8 --height 4")
    _ = put("pen", square(1, "a"))
    write_file("pen.pam", square(2, "b"))
    _ = simulate(only: [:crash, :power_loss], () => run_command("a save pen.pam"))

    _ = ok("reclaim")
    is_new = ok("export pen") == square(2, "b")
    expect ink_on("sheet-8.rgba") == if is_new { "b".repeat(16) } else { "aaaa" }
    expect read_file("a/side-1.json") is none
    expect ok("reclaim").starts_with("reclaimed 0 areas")
  })
}

test "a save fails, and changes no icon, on a disk that can't swap or lock" with scenarios {
  with_tool(() => {
    fill_small_sheet()
    write_file("pen.pam", square(1, "b"))
    can_swap = each(true, false)
    main_host().edit_disk(disk => {
      (disk.supports_swaps, disk.has_flock) = (can_swap, not can_swap)
    })

    expect run_command("a save pen.pam").exit_code == 1

    main_host().edit_disk(disk => { (disk.supports_swaps, disk.has_flock) = (true, true) })
    expect ok("export pen") == square(2, "a")
  })
}
