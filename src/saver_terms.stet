// The terms in which the saver's claims are written. None of this runs.
part of saver

// Whether a write of `size` bytes at offset `at` of the current sheet misses every pixel, and all
// the padding, that the current index or a held one names.
spec fn is_harmless(current: Index, held: [Index], at: Int, size: Int) -> Bool {
  misses(current, at, size)
    and every earlier in held { earlier.width != current.width or misses(earlier, at, size) }
}

spec fn misses(named: Index, at: Int, size: Int) -> Bool {
  every _, place in named.pictures {
    every y in place.y - named.padding..place.y + place.height + named.padding {
      every x in place.x - named.padding..min(place.x + place.width + named.padding, named.width) {
        at + size <= (y * named.width + x) * 4 or (y * named.width + x) * 4 + 4 <= at
      }
    }
  }
}

// Nothing is named below the current index's last row.
proof fn new_rows_are_vacant(saver: Saver) {
  claim every at: Int, size: Int {
    if at >= saver.current.height * saver.current.width * 4 {
      is_harmless(saver.current, saver.held, at, size)
    }
  }
}

// A write that spares each index's areas misses all that the index names.
proof fn sparing_is_harmless(saver: Saver, kept: [Rect]) {
  require index.has_areas_of(kept, saver.current)
  require every earlier in saver.held {
    earlier.width != saver.current.width or index.has_areas_of(kept, earlier)
  }

  claim every at: Int, size: Int {
    if sheet.spares(kept, saver.current.width, at, size) {
      is_harmless(saver.current, saver.held, at, size)
    }
  }
}

// Whether the current sheet, at `size` bytes, has the full length that the current index and each
// held one gives it, and so every pixel and all the padding that they name.
spec fn is_long_enough(current: Index, held: [Index], size: Int) -> Bool {
  ends_by(current, size)
    and every earlier in held { earlier.width != current.width or ends_by(earlier, size) }
}

spec fn ends_by(named: Index, size: Int) -> Bool {
  named.height * named.width * 4 <= size and every _, place in named.pictures {
    (place.y + place.height + named.padding) * named.width * 4 <= size
  }
}

// Whether this is the current sheet with no fewer rows, or a new one whose name no hold needs.
pub spec fn can_switch_to(saver: Saver, next: Extent) -> Bool {
  if next.width == saver.current.width {
    next.height >= saver.current.height
  } else {
    every earlier in saver.held { earlier.width != next.width }
  }
}

// Whether the folder was listed, and each side index in it was either found free or is in `held`.
spec fn has_every_hold(folder: io.Folder, held: [Index]) -> Bool {
  any io.Folder.list_names(listed, below) returned names {
    listed == folder
      and below == ""
      and every name in names { is_accounted_for(folder, name, held) }
  }
}

spec fn is_accounted_for(folder: io.Folder, name: Str, held: [Index]) -> Bool {
  if atlas.is_side_name(name) {
    was_free(folder, name) or any earlier in held { atlas.was_read_from(folder, name, earlier) }
  }
}

// A previewer's shared lock would have kept out this exclusive one.
spec fn was_free(folder: io.Folder, name: Str) -> Bool {
  any io.File.lock(file, _, is_shared) returned _ {
    sheet.is_named(file, folder, name) and not is_shared
  }
}

// Whether the folder's index was read again, and was this one.
spec fn is_still_current(folder: io.Folder, current: Index) -> Bool {
  any atlas.read_index(file) returned found {
    sheet.is_named(file, folder, atlas.index_name) and found == current
  }
}

spec fn is_sheet_of(folder: io.Folder, named: Index, onto: Sheet) -> Bool {
  onto.width == named.width
    and if atlas.sheet_name(named.width) returns name { sheet.is_named(onto.file, folder, name) }
}

// Whether the two differ only in their generations.
pub spec fn is_committed(current: Index, next: Index) -> Bool {
  identical(current, Index { ..next, generation: current.generation })
}

spec fn is_staged(folder: io.Folder, draft: Str, next: Index) -> Bool {
  any io.Folder.stage(parent, _, data, at, _, is_durable, drafts) returned _ {
    parent == folder
      and drafts is none
      and at == draft
      and is_durable
      and any Index.encode(encoded) returned text {
        data == text.bytes and is_committed(encoded, next)
      }
  }
}

pub spec fn are_keyed_by_digest(fresh: Map<Digest, Picture>) -> Bool {
  every digest, picture in fresh { pam.has_digest(picture, digest) }
}

// Whether each place in `next` is the size of its fresh picture, or else of its current place.
pub spec fn keeps_sizes(current: Index, next: Index, fresh: Map<Digest, Picture>) -> Bool {
  every digest, place in next.pictures {
    if fresh.get(digest) is some(picture) {
      place.extent() == picture.extent
    } else {
      current.pictures.get(digest) is some(before) and place.extent() == before.extent()
    }
  }
}

// Whether each picture of `next` has been drawn, unless it stays where it is on the same sheet.
spec fn has_drawn_all(saver: Saver, next: Index, fresh: Map<Digest, Picture>) -> Bool {
  every digest, _ in next.pictures { is_in_place(saver, next, fresh, digest) }
}

spec fn is_in_place(
  saver: Saver,
  next: Index,
  fresh: Map<Digest, Picture>,
  digest: Digest,
) -> Bool {
  stays = not fresh.has(digest)
    and next.width == saver.current.width
    and next.pictures.get(digest) == saver.current.pictures.get(digest)
  stays
    or any Sheet.draw(onto, area, picture, _) returned _ {
      is_right_draw(saver, next, fresh, digest, onto, area, picture)
    }
}

// Whether this draws the digest's place in `next`, with its fresh picture, or else with what was
// read from its current place.
spec fn is_right_draw(
  saver: Saver,
  next: Index,
  fresh: Map<Digest, Picture>,
  digest: Digest,
  onto: Sheet,
  area: Rect,
  picture: Picture,
) -> Bool {
  is_sheet_of(saver.folder, next, onto)
    and next.pictures.get(digest) is some(place)
    and index.is_area_of(area, place, next.padding)
    and picture.extent == place.extent()
    and if fresh.has(digest) {
      fresh.get(digest) == picture
    } else {
      any Sheet.read(from, source) returned found {
        from == saver.canvas and saver.current.pictures.get(digest) == source and found == picture
      }
    }
}
