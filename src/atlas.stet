// An atlas's folder:
// - index.json is the current index. It's replaced, and never edited.
// - side-N.json is the draft of the index that's to follow generation N. The two then swap names,
//   so the old index stays there for as long as a previewer holds it.
// - sheet-WIDTH.rgba is the sheet of each index with that width.
//
// A command opens the folder once, so that it keeps to one atlas even if the path comes to lead to
// another.
import io
import ./index { Index }
import ./rect { Side }
import ./sheet { Sheet }

pub const index_name = "index.json"

// While this is in a folder that has no index, what else is there was left by `create`.
const first_draft_name = "first-index.json"

pub fn side_name(generation: Size) -> Text {
  // So the next saver looks for a hold on the index that's put there.
  claim is_side_name(result)

  "side-{generation}.json"
}

pub fn sheet_name(width: Side) -> Text { "sheet-{width}.rgba" }

pub fn is_side_name(name: Str) -> Bool { is_numbered(name, "side-", ".json") }
pub fn is_sheet_name(name: Str) -> Bool { is_numbered(name, "sheet-", ".rgba") }

fn is_numbered(name: Str, prefix: Str, suffix: Str) -> Bool {
  name.strip_prefix(prefix)?.strip_suffix(suffix)?.parse_digits(10) is not none
}

pub type Problem = already_there | not_empty | no_atlas | damaged_index(name: Text, reason: Text)

pub Problem is Shown {
  fn text(self) -> Text {
    match self {
      :already_there => "there's an atlas in that folder already"
      :not_empty => "a new atlas needs an empty folder"
      :no_atlas => "there's no atlas in that folder; `init` makes one"
      :damaged_index(name, reason) => "{name} is damaged: {reason}"
    }
  }
}

pub fn open_to_read(path: Path) -> io.Folder {
  io.Folder.open_to_read(path) catch io.Error { reason: :missing, .. } { fail Problem.no_atlas }
}

pub fn open_to_edit(path: Path) -> io.Folder {
  io.Folder.open_to_edit(path) catch io.Error { reason: :missing, .. } { fail Problem.no_atlas }
}

// Programs that change the atlas take turns, by locking its folder. Previewers never wait for that.
pub spec fn has_turn(folder: io.Folder) -> Bool {
  any io.Folder.lock(locked, _, is_shared) returned _ { locked == folder and not is_shared }
}

// The index gets its name last, so that an atlas appears whole or not at all.
pub fn create(path: Path, first: Index) {
  // A folder that has an index is left alone.
  claim before io.Folder.list_names(folder, _) { has_turn(folder) }
  claim before io.Folder.remove(folder, _, _) { has_seen_no_index(folder) }
  claim before io.Folder.create_new(folder, _, _, _, _) { has_seen_no_index(folder) }
  claim before io.Folder.rename(folder, _, _, _, _) { has_seen_no_index(folder) }

  // A rename that fails may have been made all the same.
  claim before io.Folder.remove(folder, _, _) {
    after io.Folder.rename failed { has_seen_no_index(folder) }
  }

  // A power cut could otherwise keep the index's name, and lose the sheet's.
  claim before io.Folder.rename(folder, _, _, _, _) {
    sheet.has_durable_name(folder, sheet_name(first.width))
  }

  claim before io.Folder.rename(_, _, _, _, _) { io.File.sync returned _ }

  if not first.passes_checks() { panic("a first index has no pictures") }
  folder = io.Folder.open_or_create(path)
  _turn = folder.lock()
  names = folder.list_names()
  if names.has(index_name) { fail Problem.already_there }

  if names.has(first_draft_name) {
    for name in names {
      if is_sheet_name(name) { folder.remove(name) }
    }
  } else if not names.is_empty() {
    fail Problem.not_empty
  }

  folder.remove(first_draft_name)
  {
    folder.stage(index_name, first.encode(), at: first_draft_name)
    Sheet.create(folder, sheet_name(first.width), first.extent(), none).flush()
    folder.rename(first_draft_name, index_name)
  } catch e {
    abandon_first(folder, first.width) catch _ {}
    fail e
  }
}

// Removes the files that a failed `create` made. The draft goes last, since it's what lets the next
// one clear up.
fn abandon_first(folder: io.Folder, width: Side) {
  claim before io.Folder.remove(parent, _, _) { has_seen_no_index(parent) }

  if folder.list_names().has(index_name) { return }
  folder.remove(sheet_name(width))
  folder.remove(first_draft_name)
}

spec fn has_seen_no_index(folder: io.Folder) -> Bool {
  any io.Folder.list_names(listed, below) returned names {
    listed == folder and below == "" and not names.has(index_name)
  }
}

pub fn open_index(folder: io.Folder) -> io.File {
  folder.open(index_name) catch io.Error { reason: :missing, .. } { fail Problem.no_atlas }
}

pub spec fn was_read_from(folder: io.Folder, name: Str, found: Index) -> Bool {
  any read_index(file) returned got { sheet.is_named(file, folder, name) and identical(got, found) }
}

pub fn read_index(file: io.File) -> Index {
  claim if succeeds { index.is_sound(result) }

  index.decode(file.read_all()) catch index.Unreadable(e) {
    fail Problem.damaged_index(file.name, "{e}")
  }
}
