// One program's turn at changing an atlas. Every change goes through `commit`.
import io
import ./atlas { Atlas }
import ./index { Digest, Index }
import ./pam { Picture }
import ./rect { Rect }
import ./sheet { Sheet }

// `held` has the earlier indexes that previewers held when that was last looked at. Nobody can
// begin to hold one that isn't current, so the list may be too long but never too short.
pub type Saver {
  pub readonly current: Index,
  pub readonly held: List<Index> = [],
  target: Atlas,
  canvas: Sheet,
  turn: io.Lock,
}

// Waits for other savers, and then clears up after them.
pub fn Saver.open(target: Atlas) -> Saver {
  turn = target.take_turn()
  current = atlas.read_index(target.open_index())

  // The last saver may have been killed before its switch was durable. A power cut could then bring
  // back the index before, so that one's areas can't be reused until this is done.
  io.sync(target.folder)

  canvas = Sheet.open_to_draw(target.sheet_path(current.width), current.width)
  var saver = Saver { current, target, canvas, turn }
  saver.reclaim()
  saver
}

// Returns the areas of the current sheet that mustn't be written.
pub fn Saver.kept_areas(self) -> List<Rect> { @current.areas() + @held_areas() }

pub fn Saver.held_areas(self) -> List<Rect> { @held.flat_map(earlier => earlier.areas()) }

// Compares the pixels themselves, so that saving an icon again mends one that has been damaged.
pub fn Saver.has_intact(self, digest: Digest, picture: Picture) -> Bool {
  @current.pictures.get(digest) is some(place) and @canvas.read(place) == picture
}

// Makes `next` the current index. `fresh` has the pictures that aren't on the sheet yet.
pub fn Saver.commit(edit self, take next: Index, fresh: Map<Digest, Picture>) {
  next.generation = @current.generation + 1
  if not next.passes_checks() { panic("a planned index isn't a valid layout") }

  side = @target.side_path(@current.generation)
  io.stage(@target.index_path(), next.encode(), at: side)
  @draw(next, fresh)
  @canvas.flush()
  if not io.swap(side, @target.index_path()) { fail io.error(side, :unsupported) }

  @held.push(replace(edit @current, next))
  @reclaim()
}

fn Saver.draw(self, next: Index, fresh: Map<Digest, Picture>) {
  kept = @kept_areas()
  for digest, picture in fresh {
    @canvas.draw(next.area_of(next.pictures[digest]), picture, kept)
  }
}

// Lets go of each side index that no previewer holds, and with it the areas that only it names.
fn Saver.reclaim(edit self) {
  var held = List<Index>()
  for name in io.list_names(@target.folder) {
    if not atlas.is_side_name(name) { continue }
    path: Path = "{@target.folder}/{name}"
    file = io.open_to_write(path, create: false)
    if is_held(file) { held.push(atlas.read_index(file)) } else { io.remove(path) }
  }

  @held = held
}

fn is_held(file: io.File) -> Bool {
  file.lock(wait: 0s) catch io.Error { reason: :busy, .. } { return true }
  false
}
