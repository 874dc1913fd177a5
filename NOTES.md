# Notes

## Open questions about the spec
None.

## Rules that must always hold
1. No pixel that the current index or a held one names is ever overwritten or given back, whatever
   saves, moves and compactions follow, and however they end. While my previewer holds an index,
   that index's sheet also keeps its name and its full length.
2. No two distinct rectangles overlap, padding included, and none leaves the sheet.
3. A save is all or nothing, however many pictures it moves, so I never see some sizes of an icon
   from one save and some from another. However it ends, even by a kill, a power cut or a failing
   disk, I have all the old icons or all the new, and the new ones if it said that it worked. That
   last part needs a sheet with no holes. Savers accept one that has them, and if a flush fails
   there, a later save can say that it worked, and lose its picture in a power cut.
4. Moving pictures, enlarging the sheet and compacting it never change an icon's sizes or pixels,
   however they end, even by a kill, a power cut or a full disk.
5. Space that no current or held index names comes back, even after a kill.
6. If I put another atlas in my atlas's place, a command that's running doesn't touch it.
7. Changing one atlas never damages a hard-linked copy that was made before the command began.
8. Restoring a sheet never changes a byte that survived, and saving the icons that `check` named
   makes the atlas whole.
9. Without `--width`, a `compact` that succeeds never leaves a sheet of larger area than it found.
10. `compact --width N` never switches to a sheet wider than N, unless the sheet is N wide, and a
    picture with its padding needs every column, or previewers hold every narrower width that would
    do.
11. A save with `--max-side N` never switches to a sheet that has a side over N.
12. A save that's refused as "full" or "already" over its limit leaves every icon as it was.

## Other rules

### Icons and their files
- An icon's name is its file's name without `.pam`, and has to be printable UTF-8.
- One bad file, two files with one name, or two pictures of one size in a file stop the whole save.
- Spaces, tabs, carriage returns and newlines after a picture are ignored. Anything else between or
  after the pictures makes the file bad.
- Gray and RGB pictures are saved as RGBA. Any MAXVAL other than 255 is refused.
- The sizes of an icon needn't lie side by side on the sheet.
- Padding is from 0 to 255 pixels, and fixed by `init`. Neighbors don't share it, and the report
  counts it as packed. Percentages are rounded down.
- A save that changes nothing doesn't replace the index.
- Removing an icon that isn't there prints a warning and succeeds, so a removal can be run again.

### Finding room
- A save makes none of its eight moves unless it finds a plan that fits all of its pictures. The
  search tries the windows with the least to move first, and may miss a plan.
- The sheet grows by a quarter at a time, downward until it's twice as tall as it's wide, and then
  sideways. If a previewer still holds a sheet of the new width, it takes the next width that's
  free. A side can't pass 2^30 pixels, where file offsets would overflow.
- With `--max-side N`, a step of growth stops at N, and a sheet that's N tall grows sideways. If
  that leaves no room, the save goes to a new sheet without the pictures that it replaces. That has
  the greatest free width up to N, and is no shorter than the old one. The other pictures keep their
  places if they can, and are otherwise repacked in many orders.
- If no free width is enough, that save gives previewers `--wait` to let go of earlier indexes, and
  tries again. Then, to keep the present width, it takes the old icons to a narrower sheet and back.
  It first replaces the index with a copy, and gives that way up if a previewer doesn't follow. If
  one follows that but not the next switch, it fails with "held", and the atlas stays narrower.
- Only if no new sheet will do, that save moves any number of pictures on the present one, in one
  switch or several, with `--wait` for each. A picture that fits no gap may have a place cleared for
  it in turn. Held pictures stay where they are. With no plan for all of its pictures, it makes none
  of these moves, and if a previewer doesn't follow one, it says "full".
- If that plan needs more rows, the sheet becomes N tall. If the moves need them, the save first
  replaces the index with a copy, and says "full" if a previewer doesn't follow that. If one follows
  that but not a move, it fails with "held", and the atlas stays taller.
- If enlarging left no room, `moved` counts each picture once, and only if it ends in another place
  than it began. A damaged one that's drawn again counts as drawn, and not as moved.

### Compacting
- If `compact` finds no smaller sheet, and `--width` asks for no other width, it prints
  `already compact`, and leaves the index alone. It then neither waits for previewers nor warns
  about them. `--width` isn't remembered.
- Without `--width`, it tries a range of widths, and may miss the smallest sheet. With 200 pictures
  or more, it prefers one that's 90% packed, with neither side more than twice the other, to a
  smaller one that isn't.
- Its eight best sheets count as equally compact, if they're within 5% of the first. It takes the
  best whose width is neither the present one nor held, and never trades one of them for another.
- If closing up the vacant rows and columns gives a smaller sheet than repacking, it does that, with
  the same preference. So a long sheet of 200 pictures or more may be "already compact" with a
  vacant row or column, if no squarish one is smaller.
- To keep the present width, it switches twice. The sheet in between may be taller, and has the
  greatest free width below that, or if none will do, the least above it. It doesn't wait for a
  narrower width to come free. If it stops in between, the atlas stays there.
- It removes the old sheet as soon as previewers have followed. If one stays behind, the first saver
  after it has gone does.

### Failures
- A sheet takes up its whole size on the disk, vacant areas included, so `init` or an enlargement
  fails if there's no room for that.
- An `init` that fails leaves the folder, even if it made it.
- A save that fails, or is refused, keeps the moves that it has committed, and a sheet that it has
  restored. One that fails may have changed the sheet's size, or even switched to the new icons, as
  when the wiping afterward fails. It's safe to repeat.
- If a command's output can't be written, it may exit with 101, or 141 for a closed pipe, after it
  has made its change.
- If the disk fails while an area is wiped, and the power is cut later, its old pixels may come
  back. The area is vacant all the same, and whatever is drawn there next covers them, padding
  included.
- A restoration that fails cuts the sheet back to the bytes that survived, so a missing sheet may be
  left as an empty file. If that fails too, after a failed flush, or the power is cut meanwhile, the
  sheet may have holes. One that's made again gets the permissions of `index.json`.
- `list`, `export` and `hold` use a short sheet as far as it goes, and fail if it's missing. `check`
  fails on either, even if no icon is lost.
- If an index that's held is as wide as the current one, and taller, savers refuse the atlas as
  damaged.

### The folder
- Savers wait for each other with no time limit. Previewers never wait for a save to finish.
- A command finishes in the folder that it opened, wherever that has been moved meanwhile. It needs
  permission to list the folder. The folder may be a symbolic link, but its files may not.
- Changing an icon needs permission to write the folder, the sheet and `index.json`. It's refused
  while another program has `index.json` open for writing.
- Files in the atlas that are named `side-N.json` or `sheet-N.rgba` belong to the saver, which
  removes those that aren't in use. It leaves other files alone.
