// An atlas's folder that's replaced, lacks a permission, or shares its files by hard links.
import file_details
import io
import sim
import server/scenarios { becomes_true, read_file, run_command, start_command, write_file }
import ../model { on_disk }
import ./atlases { fill_small_sheet, fragment_sheet }
import ./tool {
  make_linked_copy, ok, refusal, remove_file, snapshot_of, square, start_previewer, with_tool,
}

// Moves the atlas to the folder old, and the one in the folder b into its place.
fn replace_atlas() {
  on_disk(() => {
    io.rename("a", "old")
    io.rename("b", "a")
  })
}

fn make_other_atlas() {
  write_file("cup.pam", square(2, "z"))
  expect run_command("b init --width 4 --height 2 --padding 0").exit_code == 0
  expect run_command("b save cup.pam").exit_code == 0
}

// Each of these succeeds on both the fragmented atlas and the other one.
table Anywhere | arguments: Str {
  move         | "save jar.pam"
  widen        | "save key.pam"
  remove       | "remove pen cup"
  reclaim      | "reclaim"
  compact      | "compact"
  check        | "check"
}

test "a save spares an atlas that's put in its own one's place" with scenarios {
  with_tool(() => {
    fragment_sheet()
    make_other_atlas()
    process = start_previewer()
    saving = start_command("a save --wait 1m jar.pam")
    expect becomes_true(5s, () => ok("list") == "ink 1x1+2+0\npen 1x1+3+0\n")

    replace_atlas()
    process.close_input()
    expect saving.wait_for_exit(5s) == 0
    expect ok("list") == "cup 2x2+0+0\n"
    expect run_command("old export jar").stdout == square(2, "c")
  })
}

test "whenever its folder is replaced, a command works on just one atlas" with scenarios {
  command = each(Anywhere.all)
  operation = each(1..=150)
  with_tool(() => {
    fragment_sheet()
    make_other_atlas()
    write_file("key.pam", square(5, "d"))
    (first, second) = (snapshot_of("a"), snapshot_of("b"))
    (result, replaced) = sim.pause_at_file_operation(
      operation,
      1m,
      () => run_command("a {command.arguments}"),
      _ => replace_atlas(),
    )

    expect result.exit_code == 0
    if operation == 150 { expect replaced is none }  // So no operation was left out.
    if replaced is none { return }

    expect snapshot_of("old") == first or snapshot_of("a") == second
    for folder in ["old", "a"] { expect run_command("{folder} check").exit_code == 0 }
  })
}

fn set_mode(path: Path, mode: Int) { on_disk(() => file_details.chmod(path, mode)) }

test "a read-only index stops a save before the switch" with scenarios {
  with_tool(() => {
    fill_small_sheet()
    write_file("pen.pam", square(1, "b"))
    set_mode("a/index.json", 0o444)
    expect run_command("a save pen.pam") == refusal(`"a/index.json": access is denied`)
    expect ok("export pen") == square(2, "a")
  })
}

test "a command that lacks a permission changes no icon, and works once it's granted"
    with scenarios {
  paths: List<Path> = ["a", "a/index.json", "a/sheet-4.rgba"]
  path = paths[each(0..3)]
  command = each(Anywhere.all)
  with_tool(() => {
    fragment_sheet()
    write_file("key.pam", square(5, "d"))
    before = ok("list")
    set_mode(path, 0o555)
    if run_command("a {command.arguments}").exit_code != 0 { expect ok("list") == before }

    set_mode(path, 0o755)
    expect run_command("a {command.arguments}").exit_code == 0
    expect snapshot_of("a").size == 2
  })
}

test "a saver refuses a sheet that has a hard link, until the other name is gone" with scenarios {
  command =
    each("remove pen", "remove cup", "save ink.pam", "save pen.pam", "reclaim", "compact --width 3")
  with_tool(() => {
    fill_small_sheet()
    write_file("ink.pam", square(1, "b"))
    write_file("a/sheet-9.rgba", "left by a killed save")
    make_linked_copy()
    before = snapshot_of("a")

    result = run_command("a {command}")
    expect run_command("b check").stdout == "checked 1 picture\n"
    expect (result.exit_code, result.stdout) == (1, "") and result.stderr.contains("hard link")
    expect snapshot_of("a") == before

    expect (ok("list"), ok("export pen")) == ("pen 2x2+0+0\n", square(2, "a"))
    expect ok("hold") == read_file("a/index.json")

    remove_file("b/sheet-2.rgba")
    expect run_command("a {command}").exit_code == 0
  })
}
