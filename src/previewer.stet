// Reading an atlas while savers change it.
import io
import ./atlas { Atlas }
import ./index { Index }

// An index whose pixels no saver will touch until this is dropped, or the process ends.
pub type Hold { pub readonly index: Index, locked_file: io.File }

pub fn hold(from: Atlas) -> Hold {
  loop {
    file = from.open_index()
    file.lock(shared: true)

    // If it was replaced before the lock was taken, a saver may have reclaimed its areas already.
    if io.stat(from.index_path()) is some(current) and current.is_same_file(file.stat()) {
      return Hold { index: atlas.read_index(file), locked_file: file }
    }
  }
}
