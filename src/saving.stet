// Saving icons: working out which pictures are new, finding room for them, and committing.
import error
import ./growth { Room }
import ./icon { Icon }
import ./index { Digest, Index }
import ./moves { Move, Plan }
import ./pam { Picture }
import ./rect { Extent }
import ./saver { Saver }

// `changed` counts icons, and the others count pictures.
pub data Summary { changed: Size = 0, drawn: Size = 0, moved: Size = 0 }

// All the icons switch in one commit, which comes after those of any moves. `patience` is how long
// previewers get to let go of the areas that the moves leave.
pub fn save(edit writer: Saver, take icons: List<Icon>, patience: Duration) -> Summary {
  var changed = Map<Text, List<Digest>>(), fresh = Map<Digest, Picture>()
  for icon in take icons {
    Icon { name, sizes } = take icon
    var digests = List<Digest>()
    for picture in take sizes {
      digest = picture.digest()
      digests.push(digest)
      if not writer.has_intact(digest, picture) { fresh[digest] = picture }
    }

    if writer.current.icons.get(name) != digests { changed[name] = digests }
  }

  if changed.is_empty() and fresh.is_empty() { return Summary {} }

  var moved: Size = 0
  room = make_room(edit writer, fresh.map((_, picture) => picture.extent), patience, edit moved)
  var next = Index { ..writer.current, width: room.sheet.width, height: room.sheet.height }
  for i, digest in fresh.keys() { next.pictures[digest] = next.place_in(room.areas[i]) }
  next.set_icons(changed)
  writer.commit(next, fresh)
  Summary { changed: changed.size, drawn: fresh.size, moved }
}

// All the icons go in one commit. Returns how many of them were there.
pub fn remove(edit writer: Saver, names: [Text]) -> Int {
  var next = copy writer.current
  next.remove_icons(Set.of(names))
  removed = writer.current.icons.size - next.icons.size
  if removed > 0 { writer.commit(next, Map()) }
  removed
}

// Uses the gaps if it can, then moves pictures, and enlarges the sheet as a last resort.
fn make_room(edit writer: Saver, pictures: [Extent], patience: Duration, edit moved: Size) -> Room {
  claim if succeeds { result.sheet.contains(writer.current.extent()) }

  sheet = writer.current.extent()
  wanted = pictures.map(picture => writer.current.with_padding(picture) else fail too_large())
  if moves.plan(sheet, writer.current.areas(), writer.held_areas(), wanted) is some(plan)
      and follow(edit writer, plan, Clock.monotonic() + patience, edit moved) {
    return Room { sheet, areas: plan.areas }
  }

  growth.enlarge_to_fit(sheet, writer.kept_areas(), wanted) else fail too_large()
}

// Commits each step. Returns false if a previewer still holds an area that a step was to free.
fn follow(edit writer: Saver, plan: Plan, deadline: MonotonicTime, edit moved: Size) -> Bool {
  claim if succeeds { writer.current.extent() == (old writer.current).extent() }

  for step in plan.steps {
    writer.commit(after_moves(writer.current, step), Map())
    moved += step.size
    if not writer.wait_for_release(step.map(move => move.from), deadline) { return false }
  }

  true
}

fn after_moves(before: Index, step: [Move]) -> Index {
  claim identical(result.icons, before.icons)

  var after = copy before
  for digest, place in before.pictures {
    move = step.first_where(each_move => each_move.from == before.area_of(place)) else continue
    after.pictures[digest] = before.place_in(move.to)
  }

  after
}

fn too_large() -> error.Error { error.other("the sheet would be larger than a file can be") }
