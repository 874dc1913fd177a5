// Reading an atlas while savers change it.
import io
import ./atlas { Atlas }
import ./index { Digest, Index }
import ./pam { Picture }
import ./sheet { Sheet }

// An index whose pixels no saver will touch until this is dropped, or the process ends.
pub type Hold { pub readonly index: Index, canvas: Sheet, locked_file: io.File }
  claim index.is_sound(@index)

pub fn hold(from: Atlas) -> Hold {
  loop {
    file = from.open_index()
    file.lock(shared: true)

    // If it was replaced before the lock was taken, a saver may have reclaimed its areas already.
    if io.stat(from.index_path()) is some(current) and current.is_same_file(file.stat()) {
      held = atlas.read_index(file)
      canvas = Sheet.open_to_read(from.sheet_path(held.width), held.width)
      return Hold { index: held, canvas, locked_file: file }
    }
  }
}

// Returns a picture that the index names, or none if its pixels aren't the ones that were saved.
pub fn Hold.intact_picture(self, digest: Digest) -> Picture? {
  picture = @canvas.read(@index.pictures[digest])
  if picture.digest() == digest { picture } else { none }
}
