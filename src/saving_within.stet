// Finding room for a save once its limit has stopped the sheet from growing. No current pixel may
// be overwritten, so only on a new sheet can new pictures have the room of those that they replace.
part of saving

// What previewers have to let go of before a save can finish.
type Needed = sheets(widths: List<Side>) | areas(List<Rect>)

// Each way of finding room claims the next two terms first, and then anything that's special to it.

// Whether a commit on the way keeps the icons of `before`, is within the limit, and follows no
// commit that failed.
spec fn is_interim(before: Index, writer: Saver, next: Index, limit: Side) -> Bool {
  identical(writer.current.icons, before.icons)
    and identical(next.icons, before.icons)
    and next.extent().is_within(limit)
    and Saver.commit never failed
}

// Whether no commit failed, the icons are still those of `before`, and either what was found is
// ready to commit, or the sheet still has its size.
spec fn is_safe_outcome(
  before: Index,
  writer: Saver,
  changes: Changes,
  limit: Side,
  found: Index?,
) -> Bool {
  Saver.commit never failed and identical(writer.current.icons, before.icons) and match found {
    some(next) => is_ready(writer, changes, limit, next)
    none => is_only_rearranged(before, writer.current)
  }
}

// Tries each way of finding room in turn, on a sheet that has no side over `limit`.
fn make_room_within(
  edit writer: Saver,
  changes: Changes,
  limit: Side,
  patience: Duration,
) -> Prepared {
  proved require writer.current.extent().is_within(limit)
  claim before Saver.commit(saver, next, _) { is_interim(old writer.current, saver, next, limit) }
  claim if succeeds {
    is_safe_outcome(old writer.current, writer, changes, limit, result.next)
  }

  // A refusal leaves the sheet at its size.
  claim if fails Refusal(_) { is_only_rearranged(old writer.current, writer.current) }

  places = copy writer.current.pictures
  if take make_room(edit writer, changes, limit, patience) is some(prepared) { return prepared }

  next = changes.on_widest_free_sheet(writer, limit)
    else wait_for_room(edit writer, changes, limit, patience)
    else take_detour(edit writer, changes, limit, patience)
    else clear_room(edit writer, changes, limit, patience)
    else fail full(writer, limit)

  // By now a picture may have moved several times, or come back, so only where it ends counts.
  moved = next.pictures.count((digest, place) => {
    not changes.fresh.has(digest) and places[digest] != place
  })

  Prepared { next, moved }
}

// Previewers may hold the only width or the only gaps that are enough, so this tries again once
// they've had time to follow.
fn wait_for_room(edit writer: Saver, changes: Changes, limit: Side, patience: Duration) -> Index? {
  proved require writer.current.extent().is_within(limit)
  claim before Saver.commit(saver, next, _) { is_interim(old writer.current, saver, next, limit) }
  claim if succeeds {
    is_safe_outcome(old writer.current, writer, changes, limit, result)
  }

  // Unlike the later ways, this one leaves the sheet at its size even if it finds room.
  claim if succeeds or fails Refusal(_) { is_only_rearranged(old writer.current, writer.current) }

  if writer.held.is_empty() { return none }

  // There's no point in waiting if there would be no room even with nothing held.
  if changes.laid_out_within(writer.current, Extent { width: limit, height: limit }) is none
      and changes.plan_clearing(writer.current, [], limit) is none {
    fail Refusal.full(limit)
  }

  _ = writer.wait_for_sheets(writer.held_widths(), Clock.monotonic() + patience)
  make_room(edit writer, changes, limit, patience)?.next
    else changes.on_widest_free_sheet(writer, limit)
}

// A sheet is named by its width, so a new one can be as wide as the present one only after the old
// icons have gone to a narrower sheet. Returns none if they can't.
fn take_detour(edit writer: Saver, changes: Changes, limit: Side, patience: Duration) -> Index? {
  proved require writer.current.extent().is_within(limit)
  claim before Saver.commit(saver, next, _) { is_interim(old writer.current, saver, next, limit) }
  claim if succeeds {
    is_safe_outcome(old writer.current, writer, changes, limit, result)
  }

  width = writer.current.width
  detour = try carried_over(writer, limit)
  next = try changes.laid_out_within(writer.current, Extent { width, height: limit })

  // A previewer that doesn't follow would block the way back.
  if not try_a_switch(edit writer, :sheets([width, detour.width]), patience) { return none }

  writer.commit(detour, Map())
  if not writer.wait_for_sheets([width], Clock.monotonic() + patience) {
    fail messages.still_held(width, "save")
  }

  prove changes.are_made(writer.current, next)
  prove saver.can_switch_to(writer, next.extent())
  prove is_ready(writer, changes, limit, next)
  next
}

// If no new sheet will do, this moves as many pictures as it takes on the present one.
fn clear_room(edit writer: Saver, changes: Changes, limit: Side, patience: Duration) -> Index? {
  proved require writer.current.extent().is_within(limit)
  claim before Saver.commit(saver, next, _) { is_interim(old writer.current, saver, next, limit) }
  claim if succeeds {
    is_safe_outcome(old writer.current, writer, changes, limit, result)
  }

  before = writer.current.extent()
  plan = try changes.plan_clearing(writer.current, writer.held_areas(), limit)

  // Rows can't be taken back once they've been switched to.
  all_moves = plan.steps.flatten()
  sheet = with_rows_for(before, all_moves.map(move => move.to), limit)
  if sheet != before
      and not try_a_switch(edit writer, :areas(all_moves.map(move => move.from)), patience) {
    return none
  }

  // This is the last resort, so a previewer that follows every switch in time mustn't make it fail,
  // however many steps there are.
  if not commit_steps(edit writer, plan, sheet.height, :after_each_step(patience)).is_complete {
    if sheet != before { fail messages.still_held(sheet.width, "save") }
    return none
  }

  last = with_rows_for(writer.current.extent(), plan.areas, limit)
  changes.applied_to(writer.current, Room { sheet: last, areas: plan.areas })
}

// Switches to a copy of the index, and returns whether previewers then let go of what's needed.
// That shows whether they follow, while the save can still give up with the sheet at its old size.
fn try_a_switch(edit writer: Saver, needed: Needed, patience: Duration) -> Bool {
  claim if succeeds { saver.is_committed(writer.current, old writer.current) }
  claim if succeeds and result and needed is :sheets(widths) {
    every earlier in writer.held { not widths.has(earlier.width) }
  }

  writer.commit(copy writer.current, Map())
  deadline = Clock.monotonic() + patience
  match needed {
    :sheets(widths) => writer.wait_for_sheets(widths, deadline)
    :areas(areas) => writer.wait_for_release(areas, deadline)
  }
}

fn Changes.plan_clearing(self, current: Index, held: [Rect], limit: Side) -> Plan? {
  bounds = Extent { width: current.width, height: limit }
  clearing.plan(bounds, current.areas(), held, try @areas_wanted(current))
}

// Returns the sheet as it is if that has all of the areas, and otherwise as tall as it may be.
fn with_rows_for(sheet: Extent, areas: [Rect], limit: Side) -> Extent {
  claim result == sheet or result == Extent { ..sheet, height: limit }

  if areas.all(area => area.bottom() <= sheet.height) { return sheet }
  Extent { ..sheet, height: limit }
}

// Returns the current index, with every picture on the widest sheet that can be made now.
fn carried_over(writer: Saver, limit: Side) -> Index? {
  claim if result is some(next) { next.width != writer.current.width }

  sheet = Extent { width: try writer.free_width_up_to(limit), height: limit }
  writer.current.rearranged(sheet, try layout.refilled(sheet, writer.current.areas(), [], []))
}

fn full(writer: Saver, limit: Side) -> Refusal {
  if writer.held.is_empty() { :full(limit) } else { :full_while_held(limit) }
}

// Returns the index that makes the changes on the widest sheet that can be made now.
fn Changes.on_widest_free_sheet(self, writer: Saver, limit: Side) -> Index? {
  proved require writer.current.height <= limit
  claim if result is some(next) { is_ready(writer, self, limit, next) }

  width = try writer.free_width_up_to(limit)
  @laid_out_within(writer.current, Extent { width, height: limit })
}

// Returns the index that makes the changes on a new sheet, whether or not its width is free. The
// sheet is as wide as `bounds`, and has only the rows that it had or needs.
fn Changes.laid_out_within(self, before: Index, bounds: Extent) -> Index? {
  proved require before.height <= bounds.height
  claim if result is some(next) {
    @are_made(before, next) and next.width == bounds.width and next.height <= bounds.height
  }

  var staying = copy before
  staying.set_icons(@icons)
  staying.pictures.retain((digest, _) => not @fresh.has(digest))
  freed = before.pictures.filter_map((digest, place) => {
    if staying.pictures.has(digest) { none } else { before.area_of(place) }
  })

  areas = try layout.refilled(bounds, staying.areas(), freed, try @areas_wanted(before))
  sheet = Extent {
    ..bounds,
    height: max(before.height, areas.map(area => area.bottom()).max() else 1),
  }

  var next = staying.rearranged(sheet, areas)
  place_fresh(edit next, @fresh, areas[staying.pictures.size..])
  next
}
