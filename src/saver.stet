// One program's turn at changing an atlas. Every change goes through `commit`.
part saver_terms

import io
import system
import tasks
import ./atlas
import ./index { Digest, Index }
import ./kept { Kept }
import ./pam { Picture }
import ./rect { Extent, Rect, Side }
import ./sheet { Sheet }

// `held` has the earlier indexes that previewers held when that was last looked at. Nobody can
// begin to hold one that isn't current, so the list may be too long but never too short.
// `reclaimed` has the areas that this turn has wiped.
pub type Saver {
  pub readonly current: Index,
  pub readonly held: List<Index> = [],
  pub readonly reclaimed: List<Rect> = [],
  folder: io.Folder,
  canvas: Sheet,
  turn: io.Lock,
}
  claim is_sheet_of(@folder, @current, @canvas)
  claim index.is_sound(@current)
  claim every earlier in @held {
    index.is_sound(earlier)
      and (earlier.width != @current.width or earlier.height <= @current.height)
  }
  // Whatever changes the current index or the list of held ones looks for every hold again.
  claim every method {
    if succeeds {
      (identical(@current, old @current) and identical(@held, old @held))
        or has_every_hold(@folder, @held)
    }
  }

// Waits for other savers, and then clears up after them.
pub fn Saver.open(path: Path) -> Saver {
  claim io.Folder.open_to_edit.calls.size <= 1
  claim before io.Folder.open(folder, _) { atlas.has_turn(folder) }
  claim before Saver.reclaim(saver) {
    atlas.was_read_from(saver.folder, atlas.index_name, saver.current)
  }

  claim before Saver.reclaim(saver) {
    any io.Folder.sync(synced, below) returned _ { synced == saver.folder and below == "" }
  }

  claim if succeeds { has_every_hold(result.folder, result.held) }

  folder = atlas.open_to_edit(path)
  turn = folder.lock()
  current = atlas.read_index(atlas.open_index(folder))

  // The last saver may have been killed before its switch was durable. A power cut could then bring
  // back the index before, so that one's areas can't be reused until this is done.
  folder.sync()

  canvas = open_whole_sheet(folder, current.width, current.height)
  var saver = Saver { current, folder, canvas, turn }
  saver.reclaim()
  saver
}

// Opens the current sheet, and restores it if it's short or missing. The warning comes first, since
// once the sheet is whole no later saver can tell that it wasn't.
fn open_whole_sheet(folder: io.Folder, width: Side, height: Side) -> Sheet {
  name = atlas.sheet_name(width)
  found: Sheet? = Sheet.open_to_draw(folder, name, width) catch io.Error { reason: :missing, .. } {
    none
  }

  if sheet.shortfall_of(found, height) is some(shortfall) {
    problem = system.unquoted_line("{name} {shortfall.description}")
    Log.line("iconsheet: {problem}; once it's restored, `check` will name the icons to save again")
  }

  canvas = found else Sheet.create_empty(folder, name, width, like: atlas.index_name)
  canvas.restore(folder, name, height)
  canvas
}

// Returns the areas of the current sheet that mustn't be written, each once.
pub fn Saver.kept_areas(self) -> List<Rect> {
  claim index.has_areas_of(result, @current)
  claim every earlier in @held {
    earlier.width != @current.width or index.has_areas_of(result, earlier)
  }

  Set.of(@current.areas() + @held_areas()).keys()
}

// An index of another width has its pixels in another file.
pub fn Saver.held_areas(self) -> List<Rect> {
  claim every earlier in @held {
    earlier.width != @current.width or index.has_areas_of(result, earlier)
  }

  var areas = List<Rect>()
  for earlier in @held {
    if earlier.width == @current.width { areas.append(earlier.areas()) }
  }

  areas
}

// The widths of the sheets that are needed. A sheet is named by its width, so a new one can't have
// any of these.
pub fn Saver.widths_in_use(self) -> List<Side> { [@current.width] + @held_widths() }

pub fn Saver.held_widths(self) -> List<Side> { @held.map(earlier => earlier.width) }

// Returns the least width that a new sheet can have, of those from `least` up.
pub fn Saver.free_width_from(self, least: Side) -> Side? {
  claim if result is some(width) {
    width >= least and width != @current.width and every earlier in @held { earlier.width != width }
  }

  in_use = @widths_in_use()
  var width = least
  while in_use.has(width) { width = try Side.of(width + 1) }
  width
}

// Returns the greatest width that a new sheet can have, of those up to `most`.
pub fn Saver.free_width_up_to(self, most: Side) -> Side? {
  claim if result is some(width) {
    width <= most and width != @current.width and every earlier in @held { earlier.width != width }
  }

  claim every passed in (result else 0) + 1..=most {
    passed == @current.width or any earlier in @held { earlier.width == passed }
  }

  in_use = @widths_in_use()
  var width = most
  while in_use.has(width) { width = try Side.of(width - 1) }
  width
}

// Compares the pixels themselves, so that saving an icon again mends one that has been damaged.
pub fn Saver.has_intact(self, digest: Digest, picture: Picture) -> Bool {
  @current.pictures.get(digest) is some(place) and @canvas.read(place) == picture
}

// Makes `next` the current index. `fresh` has the pictures that aren't on the sheet yet.
// After a failure, the saver has to be dropped, and the next one clears up whatever is left.
pub fn Saver.commit(edit self, take next: Index, fresh: Map<Digest, Picture>) {
  proved require can_switch_to(self, next.extent())
  proved require next.padding == @current.padding
  proved require are_keyed_by_digest(fresh) and keeps_sizes(@current, next, fresh)

  claim if succeeds { is_committed(@current, next) }

  // Before the switch, the draft holds `next`, and each picture is in its place on a flushed sheet.
  claim before io.Folder.swap(folder, draft, _, _) { is_staged(folder, draft, next) }
  claim before io.Folder.swap(_, _, _, _) { has_drawn_all(old self, next, fresh) }
  claim before io.Folder.swap(_, _, _, _) {
    any Sheet.flush(flushed) returned _ { is_sheet_of(old @folder, next, flushed) }
  }

  claim if succeeds {
    io.Folder.swap.calls.size == 1 and io.Folder.swap returned true
  }

  // Nothing else is drawn, and nothing is drawn after that flush.
  claim before Sheet.draw(onto, area, picture, _) {
    any digest, _ in next.pictures {
      is_right_draw(old self, next, fresh, digest, onto, area, picture)
    }
  }

  claim before Sheet.draw(_, _, _, _) { not Sheet.flush called }
  claim before Sheet.add_rows(_, _, _) { not Sheet.draw called and not Sheet.flush called }

  // The old index goes where holds are looked for, and they're looked for again once it's there.
  claim before io.Folder.swap(folder, from, to, is_durable) {
    folder == old @folder
      and from == atlas.side_name(old @current.generation)
      and to == atlas.index_name
      and is_durable
  }

  claim before io.Folder.list_names(_, _) {
    io.Folder.swap returned true or Saver.draw_and_switch failed
  }

  claim before Saver.reclaim(saver) {
    if io.Folder.swap returned true {
      is_committed(saver.current, next)
    } else {
      Saver.draw_and_switch failed and is_still_current(saver.folder, saver.current)
    }
  }

  claim before Saver.draw_in_place(saver, _, _) {
    identical(saver, old self) and io.Folder.swap never called
  }

  // A power cut can't keep an index that names a new sheet, and lose that sheet's name.
  claim before io.Folder.swap(_, _, _, _) {
    next.width == old @current.width
      or sheet.has_durable_name(old @folder, atlas.sheet_name(next.width))
  }

  next.generation = @current.generation + 1
  if not next.passes_checks() { panic("a planned index isn't a valid layout") }

  // Once it's replaced, the index has to be opened for writing to see whether it's held. If that
  // were first denied after the switch, no saver could clear up.
  _ = @folder.open_to_write(atlas.index_name, create: false)

  // The draft comes before the pixels, so that after a kill it says which areas to wipe.
  side = atlas.side_name(@current.generation)
  @folder.stage(atlas.index_name, next.encode(), at: side)
  new_sheet = @draw_and_switch(side, next, fresh) catch e {
    @abandon_draft() catch _ {}
    fail e
  }

  @held.push(replace(edit @current, next))
  if take new_sheet is some(sheet) { @canvas = sheet }
  @reclaim()
}

// Returns the new sheet, if `next` has another width.
fn Saver.draw_and_switch(self, draft: Str, next: Index, fresh: Map<Digest, Picture>) -> Sheet? {
  proved require keeps_sizes(@current, next, fresh)

  var new_sheet: Sheet? = none
  if next.width == @current.width {
    @draw_in_place(next, fresh)
  } else {
    new_sheet = @draw_on_new_sheet(next, fresh)
  }

  if not @folder.swap(draft, atlas.index_name) { fail @folder.error(draft, :unsupported) }
  new_sheet
}

// Gives back what a commit that failed had added, as the next saver would.
fn Saver.abandon_draft(edit self) {
  // A swap that fails may have been made all the same, so this has to look for itself.
  claim before Saver.reclaim(saver) { is_still_current(saver.folder, saver.current) }

  if atlas.read_index(atlas.open_index(@folder)) != @current { return }

  // After a failed flush, nothing can be changed through the same handle.
  @canvas = Sheet.open_to_draw(@folder, atlas.sheet_name(@current.width), @current.width)
  @reclaim()
}

fn Saver.draw_in_place(self, next: Index, fresh: Map<Digest, Picture>) {
  proved require next.width == @current.width and keeps_sizes(@current, next, fresh)
  claim before io.File.write_at(file, at, data) {
    file == @canvas.file and is_harmless(@current, @held, at, data.size)
  }

  claim before io.File.resize(file, size) {
    file == @canvas.file and is_long_enough(@current, @held, size)
  }

  claim if succeeds { has_drawn_all(self, next, fresh) }

  proof new_rows_are_vacant(self)
  if next.height > @current.height { @canvas.add_rows(@current.height, next.height) }
  kept = Kept(@kept_areas())
  proof sparing_is_harmless(self, kept.areas)
  @draw(@canvas, kept, next, fresh)
}

// Another width shifts every pixel, so previewers keep the old file, and this makes a new one.
fn Saver.draw_on_new_sheet(self, next: Index, fresh: Map<Digest, Picture>) -> Sheet {
  proved require keeps_sizes(@current, next, fresh)
  claim before io.File.write_at(file, _, _) { sheet.is_new(file) }
  claim if succeeds { has_drawn_all(self, next, fresh) }

  name = atlas.sheet_name(next.width)
  made = Sheet.create(@folder, name, next.extent(), replacing: atlas.sheet_name(@current.width))
  @draw(made, Kept([]), next, fresh)
  made
}

// Draws each picture of `next` that isn't in its place yet, and makes that durable.
fn Saver.draw(self, onto: Sheet, kept: Kept, next: Index, fresh: Map<Digest, Picture>) {
  proved require is_sheet_of(@folder, next, onto) and keeps_sizes(@current, next, fresh)
  claim if succeeds { has_drawn_all(self, next, fresh) }

  for digest, place in next.pictures {
    invariant every done, _ in next.pictures {
      _rest.has(done) or is_in_place(self, next, fresh, done)
    }

    if fresh.get(digest) is some(picture) {
      onto.draw(next.area_of(place), picture, kept)
    } else if next.width != @current.width or place != @current.pictures[digest] {
      onto.draw(next.area_of(place), @canvas.read(@current.pictures[digest]), kept)
    }
  }

  onto.flush()
}

// Returns true once no previewer holds any of these areas, or false at the deadline.
pub fn Saver.wait_for_release(edit self, areas: [Rect], deadline: MonotonicTime) -> Bool {
  awaited = Set.of(areas)
  while @held_areas().any(area => awaited.has(area)) {
    if not @look_again(deadline) { return false }
  }

  true
}

// Returns true once no previewer holds an earlier index of any of these widths, or false at the
// deadline.
pub fn Saver.wait_for_sheets(edit self, widths: [Side], deadline: MonotonicTime) -> Bool {
  while @held.any(earlier => widths.has(earlier.width)) {
    if not @look_again(deadline) { return false }
  }

  true
}

// Waits a moment, and gives back what previewers have let go of. Returns false at the deadline.
fn Saver.look_again(edit self, deadline: MonotonicTime) -> Bool {
  if Clock.monotonic() >= deadline or tasks.sleep(20ms) is not :woke { return false }
  @reclaim()
  true
}

// Lets go of each side index that no previewer holds, and wipes the areas that only it names. That
// covers an index that has been replaced, and the draft of a save that never finished. Its file is
// removed last, so that the next saver does this again if this one is killed.
fn Saver.reclaim(edit self) {
  // Nothing is wiped, cut off or removed until every hold has been found.
  claim before Saver.wipe(saver, _) { has_every_hold(saver.folder, saver.held) }
  claim before Saver.trim(saver) { has_every_hold(saver.folder, saver.held) }
  claim before Saver.remove_unused(saver, _) { has_every_hold(saver.folder, saver.held) }
  claim if succeeds { has_every_hold(@folder, @held) }

  // The only indexes that it removes are side ones that nobody holds.
  claim before io.Folder.remove(_, name, _) { name != atlas.index_name }
  claim before io.Folder.remove(folder, name, _) {
    not atlas.is_side_name(name) or was_free(folder, name)
  }

  var held = List<Index>(), released = List<Text>(), leftovers = Set<Rect>()
  names = @folder.list_names()
  for done, name in names {
    invariant every i in 0..done { is_accounted_for(@folder, names[i], held) }
    invariant every free in released { atlas.is_side_name(free) and was_free(@folder, free) }

    if not atlas.is_side_name(name) { continue }
    file = @folder.open_to_write(name, create: false)
    if is_held(file) {
      earlier = atlas.read_index(file)

      // No sheet's file ever shrinks, so trimming this one to the current height spares every hold.
      if earlier.width == @current.width and earlier.height > @current.height {
        fail atlas.Problem.damaged_index(file.name, "it's taller than the current index")
      }

      held.push(earlier)
      continue
    }

    released.push(name)

    // Nothing is drawn until a draft is whole, so one that was cut short left no pixels.
    side = index.decode(file.read_all()) catch index.Unreadable(_) { continue }
    leftovers.extend(@areas_only_in(side))
  }

  @held = held
  @remove_unused(names.filter(name => atlas.is_sheet_name(name)))
  @trim()
  wiped = @wipe(leftovers.keys())
  @reclaimed.append(wiped)
  @remove_unused(released)
}

// Removes these files, apart from those that the current index or a held one needs.
fn Saver.remove_unused(self, names: [Text]) {
  claim before io.Folder.remove(_, name, _) {
    name != atlas.sheet_name(@current.width)
      and every earlier in @held { name != atlas.sheet_name(earlier.width) }
  }

  used = @widths_in_use().map(width => atlas.sheet_name(width))
  for name in names {
    if not used.has(name) { @folder.remove(name) }
  }
}

fn Saver.trim(self) {
  claim before io.File.resize(file, size) {
    file == @canvas.file and is_long_enough(@current, @held, size)
  }

  @canvas.trim_to(@current.height)
}

// Returns the areas of a side index that the current one doesn't share, as far as they're on the
// current sheet.
fn Saver.areas_only_in(self, side: Index) -> List<Rect> {
  if side.width != @current.width { return [] }
  side.pictures.filter_map((digest, place) => {
    if @current.pictures.get(digest) == place { return none }
    side.area_of(place).above(@current.height)
  })
}

// Wipes those of the leftovers that nothing else names, and returns them.
fn Saver.wipe(self, leftovers: [Rect]) -> List<Rect> {
  claim before io.File.write_at(file, at, data) {
    file == @canvas.file and is_harmless(@current, @held, at, data.size)
  }

  kept = Kept(@kept_areas())
  vacant = leftovers.filter(area => not kept.overlaps(area))
  for area in vacant { @canvas.wipe(area, kept) }
  if not vacant.is_empty() { @canvas.flush() }
  vacant
}

fn is_held(file: io.File) -> Bool {
  file.lock(wait: 0s) catch io.Error { reason: :busy, .. } { return true }
  false
}
