// Says how tightly a sheet is packed.
import ./rect { pixels_in }
import ./saver { Saver }

pub fn describe(writer: Saver) -> Text {
  reclaimed = writer.reclaimed.size.with_noun("area", "areas")
  "reclaimed {reclaimed} of {pixels_in(writer.reclaimed).with_noun("pixel", "pixels")}\n"
    + describe_sheet(writer)
}

// Padding counts as packed, and an area that only previewers still name counts as held.
pub fn describe_sheet(writer: Saver) -> Text {
  current = writer.current
  whole = current.extent().pixel_count()
  packed = pixels_in(current.areas())

  // Two kept areas are either the same or apart, since each was vacant when it was drawn.
  kept = pixels_in(writer.kept_areas())

  icons = current.icons.size.with_noun("icon", "icons")
  pictures = current.pictures.size.with_noun("picture", "pictures")
  "{icons} and {pictures} on a sheet of {current.extent().text()}: "
    + "{percent(packed, whole)} packed, {percent(kept - packed, whole)} held, "
    + "{percent(whole - kept, whole)} vacant"
}

// Rounds down, so that 100% means all of it.
fn percent(part: Int, whole: Int) -> Text {
  tenths = i128(part) * 1000 / whole
  "{tenths / 10}.{tenths % 10}%"
}
