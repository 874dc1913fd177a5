// Compacting: choosing a tight sheet, and switching to it while previewers keep running. Every
// picture is copied to a new file, so the old sheet stays as it is for as long as it's held.
import error
import ./layout { Layout }
import ./messages
import ./rect { Side }
import ./saver { Saver }

// `left_behind` has the widths of the old sheets that previewers still hold.
pub type Outcome = already_compact | compacted(left_behind: List<Side>)

// Whether the sheet has this width, and each narrower one is held or too narrow for some picture.
spec fn has_no_narrower(writer: Saver, width: Side) -> Bool {
  width == writer.current.width and every narrower in 1..width {
    (any earlier in writer.held { earlier.width == narrower })
      or any _, place in writer.current.pictures {
        place.width + 2 * writer.current.padding > narrower
      }
  }
}

// `patience` is how long previewers get to follow each switch.
pub fn compact(edit writer: Saver, width: Side?, patience: Duration) -> Outcome {
  spec before = old writer.current
  claim if succeeds and width is some(asked) { writer.current.width == asked }
  claim if succeeds and width is none {
    writer.current.width * writer.current.height <= before.width * before.height
  }

  // No previewer is shown a sheet wider than the final one, unless there's no other way there.
  claim before Saver.commit(_, next, _) {
    if width is some(asked) { next.width <= asked or has_no_narrower(old writer, asked) }
  }

  claim before Saver.commit(_, next, _) {
    any choose_layout(_, _) returned some(last) {
      next.width <= last.sheet.width or has_no_narrower(old writer, last.sheet.width)
    }
  }

  // No commit changes an icon's list or the padding, or brings pixels of its own. So each picture
  // keeps its size, and is drawn with the bytes from its old place.
  claim before Saver.commit(_, next, fresh) {
    identical(next.icons, before.icons) and next.padding == before.padding and fresh.is_empty()
  }

  claim before Saver.commit(_, _, _) { Saver.commit never failed }
  claim if succeeds and result is :already_compact { Saver.commit never called }

  tight = choose_layout(writer, width) else return :already_compact
  next = writer.current.rearranged(tight.sheet, tight.areas)

  // A sheet is named by its width, so the present one has to go before another can have that name.
  if next.width == writer.current.width {
    detour = choose_detour(writer, tight) else fail messages.too_large()
    writer.commit(writer.current.rearranged(detour.sheet, detour.areas), Map())
  }

  if not writer.wait_for_sheets([next.width], Clock.monotonic() + patience) {
    fail messages.still_held(next.width, "compact")
  }

  writer.commit(next, Map())
  _ = writer.wait_for_sheets(writer.held_widths(), Clock.monotonic() + patience)
  :compacted(Set.of(writer.held_widths()).keys())
}

// Returns none if no smaller sheet is found, and no other width is asked for.
fn choose_layout(writer: Saver, asked: Side?) -> Layout? {
  current = writer.current
  areas = current.areas()
  width = asked else return layout.smaller_than(current.extent(), areas, writer.widths_in_use())
  if areas.map(area => area.width).max() is some(widest) and widest > width {
    fail error.other("a width of {width} is too narrow: a picture needs {widest} with its padding")
  }

  found = layout.at_width(areas, width) else fail messages.too_large()
  if width == current.width and found.sheet.height >= current.height { none } else { found }
}

// Returns the layout to pass through on the way to `tight`, which has the present width. A
// previewer may be unable to load a wider sheet, so that's the last resort.
fn choose_detour(writer: Saver, tight: Layout) -> Layout? {
  spec width = writer.current.width
  claim if result is some(found) {
    found.sheet.width != width
      and saver.can_switch_to(writer, found.sheet)
      and (found.sheet.width < width or has_no_narrower(writer, width))
  }

  current = writer.current
  if writer.free_width_up_to(current.width) is some(narrower)
      and current.pictures.all((_, place) => current.area_of(place).width <= narrower) {
    return layout.at_width(tight.areas, narrower)
  }

  var wider = copy tight
  wider.sheet.width = try writer.free_width_from(current.width)
  wider
}
