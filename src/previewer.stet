// Reading an atlas while savers change it.
import io
import ./atlas
import ./index { Digest, Index }
import ./pam { Picture }
import ./sheet { Sheet, Shortfall }

// An index whose pixels no saver will touch until this is dropped, or the process ends.
// `canvas` is none if the sheet is missing.
pub type Hold { pub readonly index: Index, canvas: Sheet?, locked_file: io.File }
  claim index.is_sound(@index)

pub fn hold(path: Path, needs_sheet: Bool = true) -> Hold {
  from = atlas.open_to_read(path)
  loop {
    if take try_to_hold(from, needs_sheet) is some(held) { return held }
  }
}

// Returns none if the index was replaced before the lock was taken, since a saver may then have
// reclaimed its areas already.
fn try_to_hold(from: io.Folder, needs_sheet: Bool) -> Hold? {
  // The index is read from the file that stays locked, and that was still current once it was.
  claim before io.Folder.stat(_, _) { io.File.lock returned _ }
  claim io.File.lock.calls.size <= 1 and io.File.unlock never called
  claim if succeeds and result is some(held) {
    is_locked(held.locked_file)
      and is_current(from, held.locked_file)
      and any atlas.read_index(file) returned found {
        file == held.locked_file and identical(found, held.index)
      }
  }

  file = atlas.open_index(from)
  file.lock(shared: true)
  current = try from.stat(atlas.index_name)
  if not current.is_same_file(file.stat()) { return none }

  held = atlas.read_index(file)
  canvas: Sheet? = Sheet.open_to_read(from, atlas.sheet_name(held.width), held.width) catch e {
    if needs_sheet or e.reason is not :missing { fail e }
    none
  }

  Hold { index: held, canvas, locked_file: file }
}

spec fn is_locked(file: io.File) -> Bool {
  any io.File.lock(locked, _, _) returned _ { locked == file }
}

spec fn is_current(from: io.Folder, file: io.File) -> Bool {
  any io.Folder.stat(folder, name) returned some(named) {
    folder == from
      and name == atlas.index_name
      and any io.File.stat(opened) returned found { opened == file and named.is_same_file(found) }
  }
}

// Returns a picture that the index names, or none if its pixels aren't the ones that were saved.
pub fn Hold.intact_picture(self, digest: Digest) -> Picture? {
  picture = (try @canvas).read(@index.pictures[digest])
  if picture.digest() == digest { picture } else { none }
}

pub fn Hold.shortfall(self) -> Shortfall? { sheet.shortfall_of(@canvas, @index.height) }
