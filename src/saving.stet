// Saving icons: working out which pictures are new, finding room for them, and committing.
import error
import ./icon { Icon }
import ./index { Digest }
import ./packing
import ./pam { Picture }
import ./saver { Saver }

// `changed` counts icons, and `drawn` counts pictures.
pub data Summary { changed: Size = 0, drawn: Size = 0 }

// All the icons switch in one commit.
pub fn save(edit writer: Saver, take icons: List<Icon>) -> Summary {
  var changed = Map<Text, List<Digest>>(), fresh = Map<Digest, Picture>()
  for icon in take icons {
    Icon { name, sizes } = take icon
    var digests = List<Digest>()
    for picture in take sizes {
      digest = picture.digest()
      digests.push(digest)
      if not writer.has_intact(digest, picture) { fresh[digest] = picture }
    }

    if writer.current.icons.get(name) != digests { changed[name] = digests }
  }

  if changed.is_empty() and fresh.is_empty() { return Summary {} }

  wanted =
    fresh.map((_, picture) => writer.current.with_padding(picture.extent) else fail no_room())
  found = packing.pack(writer.current.extent(), writer.kept_areas(), wanted)
  var next = copy writer.current
  for i, digest in fresh.keys() {
    next.pictures[digest] = next.place_in(found[i] else fail no_room())
  }

  next.set_icons(changed)
  writer.commit(next, fresh)
  Summary { changed: changed.size, drawn: fresh.size }
}

fn no_room() -> error.Error { error.other("the sheet has no room") }
