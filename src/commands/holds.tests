// Previewers, readers and other commands that run beside a saver.
import sim
import server/scenarios { check_concurrent, read_file, read_file_bytes, write_file }
import ./atlases { fill_small_sheet }
import ./tool { ink_on, ok, put, square, start_previewer, with_tool }

test "a held picture stays until its previewer ends or is killed" with scenarios {
  with_tool(() => {
    fill_small_sheet()
    process = start_previewer()
    expect process.stdout() == read_file("a/index.json")

    _ = put("pen", square(1, "b"))
    expect put("pen", square(1, "c")).contains("16.6% packed, 66.6% held, 16.6% vacant")
    expect ink_on("sheet-2.rgba") == "a".repeat(16) + "cccc"

    if each(true, false) { process.close_input() } else { process.signal(:kill) }
    _ = process.wait_for_exit(1s)
    expect ok("reclaim").starts_with("reclaimed 1 area of 4 pixels")
    expect ink_on("sheet-2.rgba") == "cccc"
  })
}

test "a narrower sheet stays for as long as it's held" with scenarios {
  with_tool(() => {
    fill_small_sheet()
    process = start_previewer()
    _ = put("pen", square(3, "b"))
    expect read_file("a/sheet-2.rgba") == "a".repeat(16)

    process.close_input()
    expect process.wait_for_exit(1s) == 0
    _ = ok("reclaim")
    expect read_file_bytes("a/sheet-2.rgba") is none
  })
}

test "a hold lasts until its input ends, whatever is typed" with scenarios {
  with_tool(() => {
    fill_small_sheet()
    process = start_previewer()
    process.type_text("\n")
    expect process.wait_for_exit(1s) is none
    expect ok("remove pen").contains("100.0% held")
  })
}

test "wherever a reader pauses, it gets every size from one save" with scenarios {
  with_tool(() => {
    _ = ok("init --width 6 --height 2 --padding 0")
    (first, last) = (square(1, "a") + square(2, "a"), square(1, "c") + square(2, "c"))
    _ = put("pen", first)

    // If nothing were held, the second save would be drawn over the first pictures.
    operation = each(1..=20)
    (exported, saved) = sim.pause_at_file_operation(
      operation,
      1m,
      () => ok("export pen"),
      _ => {
        _ = put("pen", square(1, "b") + square(2, "b"))
        put("pen", last)
      },
    )

    if operation == 20 { expect saved is none }  // So no operation was left out.

    // Until its seventh operation has shown that the index it locked is current, it starts again.
    expect exported == if operation <= 7 { last } else { first }
  })
}

table Concurrent | arguments: Str {
  change         | "a save pen.pam"
  widen          | "a save jar.pam"
  remove         | "a remove pen"
  reclaim        | "a reclaim"
  compact        | "a compact --width 4"
  export         | "a export pen"
}

test "two commands at once act as if one ran after the other" (
  first: Concurrent,
  second: Concurrent,
) with scenarios {
  with_tool(() => {
    fill_small_sheet()
    write_file("pen.pam", square(1, "b") + square(2, "b"))
    write_file("jar.pam", square(3, "c"))
    check_concurrent(first.arguments, second.arguments, reads: ["a export pen", "a export jar"])
  })
}
