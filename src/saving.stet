// Saving icons: working out which pictures are new, finding room for them, and committing.
part saving_within

import ./clearing
import ./growth { Room }
import ./icon { Icon }
import ./index { Digest, Index }
import ./layout
import ./messages
import ./moves { Move, Plan }
import ./pam { Picture }
import ./rect { Extent, Rect, Side, max_side }
import ./saver { Saver }

// `changed` counts icons, and the others count pictures.
pub data Summary { changed: Size = 0, drawn: Size = 0, moved: Size = 0 }

// The icons whose lists of pictures change, and the pictures that have to be drawn.
data Changes { icons: Map<Text, List<Digest>>, fresh: Map<Digest, Picture> }

// The index that makes a save's changes, and how many pictures it reports as moved.
data Prepared { next: Index, moved: Size }

// How long previewers get to follow the steps of a plan.
type Waiting = until(deadline: MonotonicTime) | after_each_step(patience: Duration)

// How far a plan got. It's complete once previewers have followed its last step.
data Progress { moved: Size, is_complete: Bool }

// Why a save can't keep within its limit.
pub type Refusal =
  | over_limit(sheet: Extent, limit: Side)
  | full(limit: Side)
  | full_while_held(limit: Side)

pub Refusal is Shown {
  fn text(self) -> Text {
    match self {
      :over_limit(sheet, limit) =>
        "the sheet is {sheet.text()}, already over {limit}; run `compact --width {limit}` first"
      :full(limit) => "the sheet is full: no room was found within {limit}x{limit}"
      :full_while_held(limit) =>
        "{Refusal.full(limit).text()}, but there may be some once every previewer has followed"
    }
  }
}

// Whether each of the icons has just its own pictures, in order, and every other is as it was.
pub spec fn has_saved(before: Index, icons: [Icon], after: Index) -> Bool {
  (every given in icons {
    after.icons.get(given.name) is some(digests) and are_digests_of(digests, given.sizes)
  })
    and every name: Text {
      (any given in icons { given.name == name }) or after.icons.get(name) == before.icons.get(name)
    }
}

spec fn are_digests_of(digests: [Digest], sizes: [Picture]) -> Bool {
  digests.size == sizes.size and every i, picture in sizes { pam.has_digest(picture, digests[i]) }
}

// Whether `next` has these icons in place of those in `before`, and a place of the right size for
// each picture.
spec fn Changes.are_made(self, before: Index, next: Index) -> Bool {
  next.padding == before.padding and saver.keeps_sizes(before, next, @fresh) and every name: Text {
    next.icons.get(name) == if @icons.has(name) { @icons.get(name) } else { before.icons.get(name) }
  }
}

// Whether committing `next` would make the changes within the limit.
spec fn is_ready(writer: Saver, changes: Changes, limit: Side, next: Index) -> Bool {
  changes.are_made(writer.current, next)
    and saver.can_switch_to(writer, next.extent())
    and next.extent().is_within(limit)
}

// Whether the two have the same icons, on sheets of the same size.
spec fn is_only_rearranged(before: Index, after: Index) -> Bool {
  identical(after.icons, before.icons) and after.extent() == before.extent()
}

// All the icons switch in one commit, which comes after those of any moves. `patience` is how long
// previewers get to let go of the areas that the moves leave, and `limit` is the longest side that
// the sheet may have.
pub fn save(
  edit writer: Saver,
  take icons: List<Icon>,
  patience: Duration,
  limit: Side? = none,
) -> Summary {
  proved require icon.have_distinct_names(icons)

  spec before = old writer.current
  claim if succeeds { has_saved(before, icons, writer.current) }

  // Each commit starts from the old icons, and either changes none of them or makes the whole save.
  claim before Saver.commit(saver, next, _) {
    identical(saver.current.icons, before.icons)
      and (identical(next.icons, before.icons) or has_saved(before, icons, next))
  }

  claim before Saver.commit(_, _, _) { Saver.commit never failed }
  claim if succeeds { Saver.commit never failed }

  claim before Saver.commit(_, next, _) {
    if limit is some(most) { next.width <= most and next.height <= most }
  }

  claim if fails Refusal(_) {
    identical(writer.current.icons, before.icons) and writer.current.extent() == before.extent()
  }

  if limit is some(most) and not writer.current.extent().is_within(most) {
    fail Refusal.over_limit(writer.current.extent(), most)
  }

  changes = changes_for(writer, icons)
  if changes.icons.is_empty() and changes.fresh.is_empty() { return Summary {} }

  Prepared { next, moved } = if limit is some(most) {
    make_room_within(edit writer, changes, most, patience)
  } else {
    make_room(edit writer, changes, max_side, patience) else fail messages.too_large()
  }

  prove is_ready(writer, changes, limit else max_side, next)
  writer.commit(next, changes.fresh)
  Summary { changed: changes.icons.size, drawn: changes.fresh.size, moved }
}

fn changes_for(writer: Saver, take icons: List<Icon>) -> Changes {
  proved require icon.have_distinct_names(icons)
  claim if succeeds {
    every given in icons {
      (result.icons.get(given.name) else writer.current.icons.get(given.name)) is some(digests)
        and are_digests_of(digests, given.sizes)
    }
  }

  claim if succeeds {
    every name, _ in result.icons {
      any given in icons { given.name == name }
    }
  }

  claim if succeeds { saver.are_keyed_by_digest(result.fresh) }

  var changed = Map<Text, List<Digest>>(), fresh = Map<Digest, Picture>()
  for done, given in take icons {
    invariant every i in 0..done {
      (changed.get((old icons)[i].name) else writer.current.icons.get((old icons)[i].name))
          is some(digests)
        and are_digests_of(digests, (old icons)[i].sizes)
    }

    invariant every name, _ in changed {
      any i in 0..done { (old icons)[i].name == name }
    }

    Icon { name, sizes } = take given
    digests = note_fresh(writer, sizes, edit fresh)
    if writer.current.icons.get(name) != digests { changed[name] = digests }
  }

  Changes { icons: changed, fresh }
}

// Returns the pictures' digests, and adds those that aren't intact on the sheet to `fresh`.
fn note_fresh(
  writer: Saver,
  take sizes: List<Picture>,
  edit fresh: Map<Digest, Picture>,
) -> List<Digest> {
  proved require saver.are_keyed_by_digest(fresh)
  claim if succeeds {
    are_digests_of(result, sizes) and saver.are_keyed_by_digest(fresh)
  }

  var digests = List<Digest>()
  for picture in take sizes {
    digest = picture.digest()
    digests.push(digest)
    if not writer.has_intact(digest, picture) { fresh[digest] = picture }
  }

  digests
}

fn place_fresh(edit next: Index, fresh: Map<Digest, Picture>, areas: [Rect]) {
  claim every digest: Digest {
    if fresh.get(digest) is some(picture) {
      next.pictures.get(digest) is some(place) and place.extent() == picture.extent
    } else {
      next.pictures.get(digest) == (old next.pictures).get(digest)
    }
  }

  var placed = 0
  for digest, picture in fresh {
    next.pictures[digest] = next.place_in(areas[placed], picture.extent)
    placed += 1
  }
}

spec fn has_removed(before: Index, names: [Text], after: Index) -> Bool {
  every name: Text {
    after.icons.get(name) == if names.has(name) { none } else { before.icons.get(name) }
  }
}

// All the icons go in one commit. Returns how many of them were there.
pub fn remove(edit writer: Saver, names: [Text]) -> Int {
  claim Saver.commit.calls.size <= 1
  claim before Saver.commit(_, next, _) { has_removed(old writer.current, names, next) }
  claim if succeeds { has_removed(old writer.current, names, writer.current) }

  var next = copy writer.current
  next.remove_icons(Set.of(names))
  removed = writer.current.icons.size - next.icons.size
  if removed > 0 { writer.commit(next, Map()) }
  removed
}

// Uses the gaps if it can, then moves pictures, and then enlarges the sheet as far as `limit`.
// Returns none if there's no room.
fn make_room(edit writer: Saver, changes: Changes, limit: Side, patience: Duration) -> Prepared? {
  proved require writer.current.extent().is_within(limit)
  claim if succeeds and result is some(Prepared { next, .. }) {
    next.extent().contains(writer.current.extent()) and is_ready(writer, changes, limit, next)
  }

  claim if succeeds { is_only_rearranged(old writer.current, writer.current) }
  claim before Saver.commit(saver, next, _) {
    is_only_rearranged(old writer.current, saver.current)
      and is_only_rearranged(old writer.current, next)
  }

  claim if succeeds { Saver.commit never failed }

  sheet = writer.current.extent()
  wanted = try changes.areas_wanted(writer.current)
  var moved: Size = 0
  if moves.plan(sheet, writer.current.areas(), writer.held_areas(), wanted) is some(plan) {
    // The sheet may be able to grow instead, so these moves are worth only one wait between them.
    progress = commit_steps(edit writer, plan, sheet.height, :until(Clock.monotonic() + patience))
    moved = progress.moved
    if progress.is_complete {
      next = changes.applied_to(writer.current, Room { sheet, areas: plan.areas })
      return Prepared { next, moved }
    }
  }

  var room = try growth.enlarge_to_fit(sheet, writer.kept_areas(), wanted, limit)
  if room.sheet.width != sheet.width {
    // A previewer may still hold a sheet of that width, from before a compaction.
    room.sheet.width = try writer.free_width_from(room.sheet.width)
    if room.sheet.width > limit { return none }
  }

  Prepared { next: changes.applied_to(writer.current, room), moved }
}

// Returns the size of each fresh picture with its padding, or none if one is too large for any
// sheet.
fn Changes.areas_wanted(self, current: Index) -> List<Extent>? {
  wanted = @fresh.filter_map((_, picture) => current.with_padding(picture.extent))
  if wanted.size == @fresh.size { wanted } else { none }
}

fn Changes.applied_to(self, before: Index, room: Room) -> Index {
  claim @are_made(before, result) and result.extent() == room.sheet

  var next = Index { ..before, width: room.sheet.width, height: room.sheet.height }
  place_fresh(edit next, @fresh, room.areas)
  next.set_icons(@icons)
  next
}

// Commits each step, on a sheet of this height, and waits for previewers to let go of the areas
// that it frees. It stops at a step that one of them doesn't follow.
fn commit_steps(edit writer: Saver, plan: Plan, height: Side, waiting: Waiting) -> Progress {
  proved require height >= writer.current.height

  spec before = old writer.current
  spec sheet = Extent { width: before.width, height }
  claim if succeeds {
    writer.current.extent() == before.extent() or writer.current.extent() == sheet
  }

  claim if succeeds { identical(writer.current.icons, before.icons) }
  claim if succeeds { Saver.commit never failed }

  var moved: Size = 0
  for step in plan.steps {
    invariant identical(writer.current.icons, before.icons)
    invariant writer.current.extent() == before.extent() or writer.current.extent() == sheet

    writer.commit(Index { ..after_moves(writer.current, step), height }, Map())
    moved += step.size
    deadline = match waiting {
      :until(shared_deadline) => shared_deadline
      :after_each_step(patience) => Clock.monotonic() + patience
    }

    if not writer.wait_for_release(step.map(move => move.from), deadline) {
      return Progress { moved, is_complete: false }
    }
  }

  Progress { moved, is_complete: true }
}

fn after_moves(before: Index, step: [Move]) -> Index {
  claim identical(result.icons, before.icons)
  claim every digest: Digest {
    result.pictures.get(digest)?.extent() == before.pictures.get(digest)?.extent()
  }

  targets = Map.of(step, move => (move.from, move.to))
  var after = copy before
  for digest, place in before.pictures {
    target = targets.get(before.area_of(place)) else continue
    after.pictures[digest] = before.place_in(target, place.extent())
  }

  after
}
