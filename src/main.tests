// Making an atlas, and not finding one. The other commands' tests are in commands/, by subject.
import server/scenarios {
  check_all_or_nothing, check_concurrent, read_file, read_file_bytes, run_command, write_file,
}
import ./commands/tool { ok, refusal, set_free_bytes, snapshot_of, warned, with_tool }

test "init makes an empty index and a transparent sheet" with scenarios {
  with_tool(() => {
    expect ok("init --width 4 --height 2") == ""
    expect read_file("a/index.json")
      == `{"generation":0,"width":4,"height":2,"padding":1,"pictures":{},"icons":{}}` + "\n"
    expect read_file_bytes("a/sheet-4.rgba") == List.filled(32, u8(0))
    expect ok("list") == ""
  })
}

test "init leaves a folder that's in use alone" with scenarios {
  with_tool(() => {
    _ = ok("init --width 4 --height 2")
    expect run_command("a init") == refusal("there's an atlas in that folder already")
    write_file("b/sheet-1024.rgba", "mine")
    expect run_command("b init") == refusal("a new atlas needs an empty folder")
    expect read_file("b/sheet-1024.rgba") == "mine"
    expect run_command("c init --width 0").exit_code == 2
  })
}

test "an init that fills the disk removes the files that it made" with scenarios {
  with_tool(() => {
    set_free_bytes(100_000)
    expect warned("init --width 1000 --height 100", "the disk is full") == (1, [])
    expect snapshot_of("a").is_empty()
    _ = ok("init --width 100 --height 100")
  })
}

test "whatever fails, init makes a whole atlas or none" with scenarios {
  with_tool(() => check_all_or_nothing("a init --width 4 --height 2", reads: ["a list"]))
}

test "of two inits at once, one is refused" with scenarios {
  with_tool(() => check_concurrent("a init --width 4 --height 2", "a init --width 2 --height 2"))
}

test "a missing or damaged atlas is reported" with scenarios {
  with_tool(() => {
    expect run_command("a list") == refusal("there's no atlas in that folder; `init` makes one")
    write_file("a/index.json", "\{")
    expect run_command("a list").stderr.contains("index.json is damaged")
  })
}
