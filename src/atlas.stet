// An atlas's folder:
// - index.json is the current index. It's replaced, and never edited.
// - side-N.json is the draft of the index that's to follow generation N. The two then swap names,
//   so the old index stays there for as long as a previewer holds it.
// - sheet-WIDTH.rgba is the sheet of each index with that width.
import io
import ./index { Index }
import ./rect { Side }
import ./sheet { Sheet }

pub const index_name = "index.json"

// While this is in a folder that has no index, what else is there was left by `create`.
const first_draft_name = "first-index.json"

pub type Atlas { pub readonly folder: Path }

pub fn Atlas.new(folder: Path) -> Atlas { Atlas { folder } }

pub fn Atlas.path_of(self, name: Str) -> Path { "{@folder}/{name}" }
pub fn Atlas.index_path(self) -> Path { @path_of(index_name) }
pub fn Atlas.side_path(self, generation: Size) -> Path { @path_of(side_name(generation)) }
pub fn Atlas.sheet_path(self, width: Side) -> Path { @path_of(sheet_name(width)) }

// Every removal comes here, so that claims can speak of the file's name.
pub fn Atlas.remove(self, name: Str) {
  claim before io.remove(path, _) { path == @path_of(name) }

  io.remove(@path_of(name))
}

fn side_name(generation: Size) -> Text {
  // So the next saver looks for a hold on the index that's put there.
  claim is_side_name(result)

  "side-{generation}.json"
}

pub fn sheet_name(width: Side) -> Text { "sheet-{width}.rgba" }

pub fn is_side_name(name: Str) -> Bool { is_numbered(name, "side-", ".json") }
pub fn is_sheet_name(name: Str) -> Bool { is_numbered(name, "sheet-", ".rgba") }

fn is_numbered(name: Str, prefix: Str, suffix: Str) -> Bool {
  name.strip_prefix(prefix)?.strip_suffix(suffix)?.parse_digits(10) is not none
}

pub type Problem = already_there | not_empty | no_atlas | damaged_index(name: Text, reason: Text)

pub Problem is Shown {
  fn text(self) -> Text {
    match self {
      :already_there => "there's an atlas in that folder already"
      :not_empty => "a new atlas needs an empty folder"
      :no_atlas => "there's no atlas in that folder; `init` makes one"
      :damaged_index(name, reason) => "{name} is damaged: {reason}"
    }
  }
}

pub spec fn has_turn(target: Atlas) -> Bool {
  any io.lock(path, _, is_shared) returned _ { path == target.lock_path() and not is_shared }
}

fn Atlas.lock_path(self) -> Path { "{@folder}/" }

// Programs that change the atlas take turns. Previewers never wait for this lock.
pub fn Atlas.take_turn(self) -> io.Lock {
  io.lock(@lock_path()) catch io.Error { reason: :missing, .. } { fail Problem.no_atlas }
}

// The index gets its name last, so that an atlas appears whole or not at all.
pub fn Atlas.create(self, first: Index) {
  // A folder that has an index is left alone.
  claim before io.list_names(_) { has_turn(self) }
  claim before Atlas.remove(_, _) { has_seen_no_index(@folder) }
  claim before io.create_new(_, _) { has_seen_no_index(@folder) }
  claim before io.rename(_, _, _) { has_seen_no_index(@folder) }

  // A power cut could otherwise keep the index's name, and lose the sheet's.
  claim before io.rename(_, _, _) { sheet.has_durable_name(@sheet_path(first.width)) }
  claim before io.rename(_, _, _) { io.File.sync returned _ }

  if not first.passes_checks() { panic("a first index has no pictures") }
  io.make_folders(@folder)
  _turn = @take_turn()
  names = io.list_names(@folder)
  if names.has(index_name) { fail Problem.already_there }

  if names.has(first_draft_name) {
    for name in names {
      if is_sheet_name(name) { @remove(name) }
    }
  } else if not names.is_empty() {
    fail Problem.not_empty
  }

  draft = @path_of(first_draft_name)
  @remove(first_draft_name)
  io.stage(@index_path(), first.encode(), at: draft)
  Sheet.create(@sheet_path(first.width), first.extent(), none).flush()
  io.rename(draft, @index_path())
}

spec fn has_seen_no_index(folder: Path) -> Bool {
  any io.list_names(listed) returned names { listed == folder and not names.has(index_name) }
}

pub fn Atlas.open_index(self) -> io.File {
  io.open(@index_path()) catch io.Error { reason: :missing, .. } { fail Problem.no_atlas }
}

pub spec fn was_read_from(path: Path, found: Index) -> Bool {
  any read_index(file) returned got { file.name == path.display() and identical(got, found) }
}

pub fn read_index(file: io.File) -> Index {
  claim if succeeds { index.is_sound(result) }

  index.decode(file.read_all()) catch index.Unreadable(e) {
    fail Problem.damaged_index(file.name, "{e}")
  }
}
