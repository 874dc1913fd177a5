// Saving icons: working out which pictures are new, finding room for them, and committing.
import error
import ./growth { Room }
import ./icon { Icon }
import ./index { Digest, Index }
import ./pam { Picture }
import ./rect { Extent }
import ./saver { Saver }

// `changed` counts icons, and `drawn` counts pictures.
pub data Summary { changed: Size = 0, drawn: Size = 0 }

// All the icons switch in one commit.
pub fn save(edit writer: Saver, take icons: List<Icon>) -> Summary {
  var changed = Map<Text, List<Digest>>(), fresh = Map<Digest, Picture>()
  for icon in take icons {
    Icon { name, sizes } = take icon
    var digests = List<Digest>()
    for picture in take sizes {
      digest = picture.digest()
      digests.push(digest)
      if not writer.has_intact(digest, picture) { fresh[digest] = picture }
    }

    if writer.current.icons.get(name) != digests { changed[name] = digests }
  }

  if changed.is_empty() and fresh.is_empty() { return Summary {} }

  room = make_room(writer, fresh.map((_, picture) => picture.extent))
  var next = Index { ..writer.current, width: room.sheet.width, height: room.sheet.height }
  for i, digest in fresh.keys() { next.pictures[digest] = next.place_in(room.areas[i]) }
  next.set_icons(changed)
  writer.commit(next, fresh)
  Summary { changed: changed.size, drawn: fresh.size }
}

// All the icons go in one commit. Returns how many of them were there.
pub fn remove(edit writer: Saver, names: [Text]) -> Int {
  var next = copy writer.current
  next.remove_icons(Set.of(names))
  removed = writer.current.icons.size - next.icons.size
  if removed > 0 { writer.commit(next, Map()) }
  removed
}

fn make_room(writer: Saver, pictures: [Extent]) -> Room {
  wanted = pictures.map(picture => writer.current.with_padding(picture) else fail too_large())
  growth.enlarge_to_fit(writer.current.extent(), writer.kept_areas(), wanted) else fail too_large()
}

fn too_large() -> error.Error { error.other("the sheet would be larger than a file can be") }
