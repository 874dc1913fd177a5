# iconsheet

Keeps icons in an *atlas*: one large sheet of raw pixels, and an index of named rectangles. It
changes icons while previewers are reading them, by drawing into vacant areas, flushing, and only
then switching the index. If the gaps are too small, it first commits a few moves, or else enlarges
the sheet. It needs Linux, and a disk that has `flock` and can swap two names, such as ext4, XFS or
Btrfs.

Build it with `stet release -o out/iconsheet`, and put out/ on your PATH.

An icon is a file NAME.pam that has one 8-bit [PAM](https://netpbm.sourceforge.net/doc/pam.html)
picture for each of its sizes, one after another. Spaces, tabs, carriage returns and newlines after
a picture are ignored, and anything else between or after them stops the save.

```sh
square() {
  printf 'P7\nWIDTH %s\nHEIGHT %s\nDEPTH 4\nMAXVAL 255\nENDHDR\n' "$1" "$1"
  head -c $(($1 * $1 * 4)) /dev/urandom
}
{ square 16; square 32; } > pen.pam

iconsheet atlas init --width 64 --height 64 --padding 1
iconsheet atlas save pen.pam
# changed 1 icon, drew 2 pictures, moved 0
# reclaimed 0 areas of 0 pixels
# 1 icon and 2 pictures on a sheet of 64x64: 36.1% packed, 0.0% held, 63.8% vacant
iconsheet atlas list
# pen 16x16+35+1 32x32+1+1
iconsheet atlas export pen > copy.pam
iconsheet atlas remove pen
```

| Command | What it does |
|-|-|
| `init` | Makes an atlas in a new or empty folder. |
| `save FILE...` | Adds these icons, or replaces all of their sizes, in one switch. After moving pictures, it gives previewers `--wait` (1s) to follow, and enlarges the sheet if they don't. `--max-side N` keeps both of its sides within N. |
| `remove NAME...` | Removes these icons in one switch. |
| `reclaim` | Wipes what a killed save or a departed previewer left, and says how tightly the sheet is packed. `save` and `remove` do this too. |
| `compact` | Repacks every picture onto a tight sheet, or onto one that's exactly `--width` wide. |
| `list`, `export NAME` | Print where every icon is, or one icon's sizes as PAM. |
| `check` | Compares each picture with its checksum. Saving a damaged icon again mends it. |
| `hold` | Prints the index on one line, and holds it until standard input ends. |

It exits with 1 for a failure, and 2 for a wrong command line. If its output can't be written, it
may exit with 101, or 141 for a closed pipe, after it has made its change.

## Staying within a graphics card's limit

If your card takes no texture with a side over 8192, say so on every save, since the limit isn't
remembered:

```sh
iconsheet atlas save --max-side 8192 *.pam
```

The sheet then grows no further than 8192x8192. If that leaves no room, the save copies the pictures
to a new sheet within the limit, where the new ones get the room of those that they replace. That
may move any number of pictures, and needs disk space for both sheets. The width changes, usually by
a pixel, and previewers have to load the new sheet. Restyling 2,000 icons that fill 79% took 1 s.

If no new sheet will do, as when a picture needs every column, the save clears a place on the
present one, by moving the pictures there into gaps, however many they are. Previewers get `--wait`
to follow each switch.

- **"already"** means that a side is over the limit before the save. Run `compact --width 8192`,
  and check the height that it prints, since `compact` has no limit on height. It shows previewers
  no wider sheet, apart from the two cases under "Keeping the width" below.
- **"full"** means that it found no way to fit the pictures, padding included. Your icons and the
  sheet's size are as they were. If the message blames a previewer, save again once that has
  followed. Otherwise run `compact --width 8192` and save again, before you remove any icons. If one
  picture needs all 8192 columns, close your previewer first, since that passes through a wider
  sheet. There are two limits to what a save can find:
  - **A tight fit may be missed,** since it doesn't try every arrangement. In random trials, it
    missed none that left the sheet under 80% packed, and about two in five of those from 90% to 95%.
  - **If the pictures need all 8192 columns,** both before the save and after it, new ones have to
    fit beside the old, so even a redraw may be "full". A sheet is named by its width, and a new one
    needs another. Leave a column to spare, if you can.
- **"held"** is rare. It means that a previewer followed one switch and not the next, after the save
  had taken the old icons to a narrower sheet, or added rows for the pictures that it moves. The old
  icons stay on that sheet. Save again once that previewer has gone.

## Compacting

`compact` makes the sheet smaller. Run it when the report shows much of the sheet vacant, as after a
restyle or a large removal, and you don't expect to fill it again soon. Previewers can keep running.
If it finds no smaller sheet, and `--width` asks for no other width, it prints `already compact`,
and leaves the index alone.

- **Time.** It copies every picture, while other savers wait. That took 1 to 2 s for 2,000 icons in
  seven sizes, 3 s for 200,000 small pictures, and 30 s for 14,000 of a thousand different heights.
- **Disk.** It needs room for the new sheet beside the old. If it fails, it gives back what it
  hasn't switched to, and after a kill the next saver does.
- **Previewers** have to load the new sheet. They get `--wait` (1s) to follow, and the old sheet is
  removed as soon as they have. If one stays behind, `compact` warns, and the first saver after it
  has gone removes the old sheet.
- **Keeping the width** takes two copies, by way of a sheet of another width, since a sheet is named
  by its width. That sheet is narrower, and may be taller. It's wider only if a picture, with its
  padding, needs every column, or previewers hold every narrower width that would do. If a previewer
  goes on holding a sheet of the width that's needed, `compact` fails with "held", and may leave the
  atlas at that other width. Run it again once that one has gone.
- **The next save** will probably enlarge the sheet by a quarter, since there are few gaps to draw
  in. `--width` isn't remembered.

## Copying and mending

This copies `atlas` to `copy`, once savers have finished. It follows links, and the copy gets its
name only when it's whole. If `copy` is there already, other than as an empty folder, it fails and
leaves that alone, so give each backup its own name. A kill may leave a `copy.XXXXXX` to remove.

```sh
sh -ec '
  exec 3< atlas/.; flock 3
  part=$(mktemp -d copy.XXXXXX)
  tidy() { rm -rf "$part"; }; trap tidy EXIT
  cp -RLp --sparse=never /dev/fd/3/. "$part"
  sync -f "$part"; mv -T "$part" copy; sync -f copy'
```

**Hard links.** The sheet is changed in place, so while it has a second name, as after
`cp -al one two`, `save`, `remove`, `reclaim` and `compact` refuse both atlases. A link that's made
while one of them is running may not be noticed. To separate the two and keep both, stop the
previewers of `two`, and give it files of its own. This replaces them one at a time, so `two` stays
whole, and if it fails you can run it again. It needs the folder's own name, and not a link to it.

```sh
sh -ec '
  if [ -L two ]; then echo "two is a symbolic link" >&2; exit 1; fi
  cd ./two; exec 3< .; flock 3
  trap "rm -f .part" EXIT
  for file in ./*; do
    if [ -d "$file" ]; then continue; fi
    cp -p --sparse=never --remove-destination "$file" .part
    sync .part; mv .part "$file"
  done
  sync .'
```

**A sheet that's short or missing,** as after an interrupted copy. `check` names the icons that are
lost, and fails even if there are none. `save`, `remove`, `reclaim` and `compact` warn, and first
bring the sheet back to its size: every byte that's there stays, and the rest is transparent. Save
the icons that `check` named, and the atlas is whole. Restart any previewer that had the old sheet
open.

**A full disk,** or any other error. An `init` that fails removes the files that it made, and a save
gives back the rows or the wider sheet that it added, unless it has already switched to them. If
it's killed, or that fails too, run `init` again, or `reclaim`.

## Writing a previewer

1. Open `atlas/index.json` to read, and take a shared `flock` on it.
2. If that name now leads to another inode, close the file and start again.
3. Parse it. `icons` has a list of keys for each name, and `pictures` has the `x`, `y`, `width` and
   `height` for each key, without the padding.
4. Read or map `atlas/sheet-WIDTH.rgba`, where WIDTH is the index's `width`. It's RGBA, row by row.
5. When `index.json` is replaced, hold the new one and close the old, which frees its areas.

Running `hold` does the first two steps for you. test/previewers.py has a whole previewer. If the
folder itself may be replaced, open it first, and open both files through it, with `openat`.

## What's proved and what's tested

The proofs are about the calls that the program makes. They trust the system to do what those calls
say, every saver to take its turn, and two different pictures never to have one SHA-256. A *saver*
is any `save`, `remove`, `reclaim` or `compact`. A *switch* replaces the index, and an index is
*held* while a previewer has it locked.

**Proved: pixels that are in use are safe**
- No write touches a pixel, or its padding, that the current index or a held one names. This is
  checked before each area is written. No sheet is cut shorter than such an index says, and neither
  that index nor its sheet is removed. The program has no other way to change a file that's there,
  apart from a switch, restoring a sheet, and `init` in a folder that has no index.
- A saver looks for holds when its turn begins, after each switch, and before it wipes, trims or
  removes anything. It counts each earlier index as held, unless it can lock it exclusively. `hold`
  and the commands that read use an index that was still current once they had locked it. That locks
  are kept for long enough, and that savers and previewers never race, is only tested.
- Neither a save nor `compact` tries to make a new sheet as wide as one that it has found held.
- No two rectangles share a pixel, padding included, all are on the sheet, and every size of every
  icon has one. This is checked whenever an index is read or written, and the check is proved never
  to pass an index that breaks it.
- A command keeps to one atlas, even if the folder is moved or a link to it is changed.
- A saver opens the sheet for writing only after it has looked for a second hard link, and found
  none. That a command which is refused for this has changed nothing else is only tested.

**Proved: each command changes just what it should**
- `save` gives each icon just the pictures that were decoded from its file, all in one switch, and
  every other icon keeps its own. `remove` takes just the icons that it names, in one switch.
  Decoding PAM, taking an icon's name from its file's, working out a picture's key and writing the
  index as JSON are only tested.
- A save with `--max-side N` never switches to a sheet that has a side over N. If it says "full" or
  "already", every icon has the same pictures, perhaps in other places, and the sheet has the same
  size. Another failure, such as "held", may leave the sheet at another size within N.
- `compact` never changes which pictures an icon has, or the padding. If it succeeds, the sheet is
  as wide as `--width` says, or without that has no more area than before.
- `compact` never switches to a sheet wider than `--width`, or than the one that it has chosen to
  end with, unless it's keeping the width, and each narrower one was held when it looked, or is too
  narrow for a picture with its padding.
- Before a switch, each new picture has been drawn in its place, byte for byte and with transparent
  padding. One that moves, or goes to another sheet, keeps its size, and has been drawn with the
  bytes from its old place. Nothing else is drawn.

**Proved: the steps that guard against failures**
- A switch comes only after the new index has been saved as a draft, its sheet has been flushed, and
  a new sheet's name has been synced. Nothing is drawn between that flush and the switch. If one of
  these steps fails, or the switch does, the command tries no further switch.
- After such a failure, a saver clears up only once it has read the index again, and found that it
  wasn't switched. An `init` that fails clears up only once it has looked again, and found no index.
  That they give any space back is only tested.
- Restoring a sheet writes only zeros, and only past the end of the file as it was found. If it
  fails, it cuts off no more than it added.

**Only tested**
- That a save succeeds at all: finding room, planning moves and waiting for previewers.
- When a save with `--max-side` is refused, that a redraw needs no more room, and what it counts as
  moved.
- That the file of a new or enlarged sheet is as long as its index says.
- That `compact` succeeds at all, how tight and how square its sheet is, that repeating it changes
  nothing, and how it waits for previewers.
- That those writes and syncs are enough for a kill, a power cut, or a full or failing disk to leave
  all the old icons or all the new ones. These are simulated at each file operation of a save, a
  move, an enlargement, a save at its limit, a removal and a compaction, and at random ones of saves
  that move many pictures. Random sessions mix them with holds that end in any order, and are
  compared with a model.
- That a save which works after a failed one survives a power cut. This needs a sheet with no holes.
  A sparse copy has holes, and so does a sheet from a version that didn't write out its blank rows.
  While no saver or previewer is running, replace such a sheet by a `cp --sparse=never` copy.
- That `reclaim` works while the disk is still full. A disk that copies on write, as Btrfs does, may
  need free space first.
- That restoring a sheet leaves it whole and without holes, even if it takes a second saver after a
  kill or a failure, and that `check` names just the icons that were lost. If the power fails
  meanwhile, or a flush fails and its rows can't be cut off again, treat the sheet as a sparse copy.
- Holds and turns under simulated races, and with real previewers beside savers that get killed.
- That a command which lacks a permission changes no icon, that the time for changing many pictures
  stays near that for saving them at first, and that a large picture finds room about as quickly as
  a small one.
- The commands above for copying an atlas and separating two, which are run as they're printed here,
  with links, repeats, failures and kills. They haven't been tried with a power cut.
- Reclaiming space, mending a damaged picture, the report, and what `list`, `export` and `check`
  print.

With 200,000 pictures (120 MB of pixels), the first save took 3 s, changing one icon 1 s, and
replacing them all 7 s. On a fragmented sheet of 133,000, adding one of 2048x2048 took 1 s, or 2 s at
the limit, where it moved 4,400. Adding a thousand or two of many different heights there took 20 to
30 s. slow/finding_room.sh times saves at that size. A save keeps the pictures that it's given in
memory.
