// What each command does with a sheet that's short or missing.
import server/scenarios { read_file, run_command, write_file }
import ../index { Index }
import ../rect { Extent }
import ./atlases { dot_at }
import ./tool { make_linked_copy, ok, refusal, remove_file, snapshot_of, square, warned, with_tool }

// The index of a sheet of 2 by 4, which begins with the icons c, b and a, of one pixel each.
fn three_dots() -> Text {
  (a, b, c) = (
    "4c4c0b58cb396858d48fdce9736a7efd4daebd1e850dad7d04e32d78159535be",
    "b590c074fda3f173a399c163ff153d01a6f73cbb0e8096119da5e9691a33da2a",
    "18b154fdcab3ed728517fe2b653ccf6c58f627db22071acdd680c26b95b8e0f4",
  )
  Index {
    ..Index(Extent { width: 2, height: 4 }, 0),
    generation: 1,
    pictures: Map.of_pairs([(a, dot_at(0, 1)), (b, dot_at(1, 0)), (c, dot_at(0, 0))]),
    icons: Map.of_pairs([("a", [a]), ("b", [b]), ("c", [c])]),
  }.encode()
}

const three_dots_report =
  "3 icons and 3 pictures on a sheet of 2x4: 37.5% packed, 0.0% held, 62.5% vacant"

// Makes that atlas as an interrupted copy leaves it, with these bytes of its sheet or with none.
fn copy_partly(surviving: Str?) {
  write_file("a/index.json", three_dots())
  if surviving is some(bytes) { write_file("a/sheet-2.rgba", bytes) }
  write_file("a.pam", square(1, "A"))
  write_file("b.pam", square(1, "B"))
}

test "check names the icons that a short sheet has lost, and saving them mends it" with scenarios {
  with_tool(() => {
    copy_partly("CCCCBB")
    expect warned("check", "shorter") == (1, ["a is damaged", "b is damaged"])
    expect read_file("a/sheet-2.rgba") == "CCCCBB"
    expect warned("save a.pam b.pam", "shorter")
      == (
        0,
        [
          "changed 0 icons, drew 2 pictures, moved 0",
          "reclaimed 2 areas of 2 pixels",
          three_dots_report,
        ],
      )
    expect ok("check") == "checked 3 pictures\n"
  })
}

test "check fails if only vacant rows are gone, and reclaim restores them" with scenarios {
  with_tool(() => {
    copy_partly("CCCCBBBBAAAA")
    advice = "run `reclaim` to restore it, and save any damaged icons again"
    expect run_command("a check")
      == refusal("sheet-2.rgba is shorter than its index says; {advice}")
    expect warned("reclaim", "shorter") == (0, ["reclaimed 0 areas of 0 pixels", three_dots_report])
    expect read_file("a/index.json") == three_dots()
    expect ok("check") == "checked 3 pictures\n"
  })
}

test "a missing sheet has lost every icon, and a removal makes it again" with scenarios {
  with_tool(() => {
    copy_partly(none)
    expect warned("check", "missing") == (1, ["a is damaged", "b is damaged", "c is damaged"])
    expect snapshot_of("a").size == 1
    expect warned("remove a b", "missing")
      == (
        0,
        [
          "removed 2 icons",
          "reclaimed 2 areas of 2 pixels",
          "1 icon and 1 picture on a sheet of 2x4: 12.5% packed, 0.0% held, 87.5% vacant",
        ],
      )
    expect warned("check", "damaged") == (1, ["c is damaged"])
  })
}

test "compact restores a short sheet first" with scenarios {
  with_tool(() => {
    copy_partly("CCCCBB")
    expect warned("compact --width 3", "shorter").1[0] == "compacted 2x4 to 3x1"
    expect warned("check", "damaged") == (1, ["a is damaged", "b is damaged"])
  })
}

test "list, export and hold read what a short sheet has, and refuse a missing one" with scenarios {
  with_tool(() => {
    copy_partly("CCCCBB")
    expect ok("list") == "a 1x1+0+1\nb 1x1+1+0\nc 1x1+0+0\n"
    expect (ok("export c"), ok("hold")) == (square(1, "C"), three_dots())
    expect run_command("a export b") == refusal("a/sheet-2.rgba is shorter than its index says")

    remove_file("a/sheet-2.rgba")
    for command in ["list", "export c", "hold"] {
      expect run_command("a {command}") == refusal(`"a/sheet-2.rgba": no such file or folder`)
    }
  })
}

test "a short sheet that has a hard link is refused, and not restored" with scenarios {
  with_tool(() => {
    copy_partly("CCCCBB")
    make_linked_copy()
    expect warned("reclaim", "hard link") == (1, [])
    expect read_file("a/sheet-2.rgba") == "CCCCBB"
  })
}
