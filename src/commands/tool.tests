// Helpers that run the real main on a simulated machine, and look at what it did. The atlas is
// always the folder a.
import file_details
import io
import server/scenarios {
  CommandResult, HostProcess, becomes_true, main_host, read_file_bytes, run_command, start_command,
  write_file,
}
import ../main
import ../model { files_in, on_disk }

// The disk is kept in memory, and a saver restores a sheet to whatever size a damaged index says.
pub fn with_tool(scene: fn()) {
  scenarios.run(main.main, autostart: false, () => {
    set_free_bytes(20_000_000)
    scene()
  })
}

pub fn set_free_bytes(count: Int) {
  main_host().edit_disk(disk => { disk.free_bytes = count })
}

// Runs a command on the atlas in the folder a, expects it to succeed, and returns what it printed.
pub fn ok(arguments: Str) -> Text {
  result = run_command("a {arguments}")
  expect (result.exit_code, result.stderr) == (0, "")
  result.stdout
}

// Runs a command on the atlas in the folder a, and expects this word on standard error.
pub fn warned(arguments: Str, word: Str) -> (Int, List<Text>) {
  result = run_command("a {arguments}")
  expect result.stderr.contains(word)
  (result.exit_code, result.stdout.lines().map(line => "{line}"))
}

pub fn refusal(message: Str) -> CommandResult {
  CommandResult { exit_code: 1, stderr: "iconsheet: {message}\n" }
}

pub fn full_at(limit: Int) -> CommandResult {
  refusal("the sheet is full: no room was found within {limit}x{limit}")
}

pub fn full_while_held_at(limit: Int) -> Text {
  "{full_at(limit).stderr.trim_end()}, but there may be some once every previewer has followed\n"
}

// Starts `hold`, and waits until it has printed the index that it holds.
pub fn start_previewer() -> HostProcess {
  process = start_command("a hold")
  expect becomes_true(1s, () => process.stdout().ends_with("\n"))
  process
}

pub fn rgba(width: Int, height: Int, pixels: Str) -> Text {
  "P7\nWIDTH {width}\nHEIGHT {height}\nDEPTH 4\nMAXVAL 255\nTUPLTYPE RGB_ALPHA\nENDHDR\n{pixels}"
}

// A square PAM picture whose bytes are all this letter, so that it's text too.
pub fn square(side: Int, letter: Str) -> Text { rgba(side, side, letter.repeat(side * side * 4)) }

// A gray PAM picture whose bytes are all this letter.
pub fn gray(width: Int, height: Int, letter: Str) -> Text {
  "P7\nWIDTH {width}\nHEIGHT {height}\nDEPTH 1\nMAXVAL 255\nENDHDR\n"
    + letter.repeat(width * height)
}

// Writes an icon's file, and saves it.
pub fn put(name: Str, sizes: Str) -> Text {
  write_file("{name}.pam", sizes)
  ok("save {name}.pam")
}

// Writes an icon's file, and saves it within a limit.
pub fn put_within(limit: Int, name: Str, sizes: Str) -> Text {
  write_file("{name}.pam", sizes)
  ok("save --max-side {limit} {name}.pam")
}

// What the files in a folder of the simulated machine hold.
pub fn snapshot_of(folder: Str) -> List<(Text, List<u8>)> { on_disk(() => files_in("./{folder}")) }

pub fn names_in_atlas() -> List<Text> { snapshot_of("a").map(file => file.0) }

// The bytes of a sheet that aren't zero.
pub fn ink_on(sheet: Str) -> Text {
  pixels = read_file_bytes("a/{sheet}") else panic("there's no {sheet}")
  pixels.filter(byte => byte != 0).utf8_lossy()
}

pub fn remove_file(path: Path) { on_disk(() => io.remove(path)) }

// Gives each of the atlas's files a second name in the folder b, as `cp -al a b` does.
pub fn make_linked_copy() {
  on_disk(() => {
    io.make_folders("b")
    for name in io.list_names("a") { file_details.make_hard_link("a/{name}", "b/{name}") }
  })
}
