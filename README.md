# iconsheet

iconsheet lets an icon designer add, redraw and remove icons while other programs are showing them.
Those programs never see a half-drawn icon, and a save that's interrupted leaves all the old icons
or all the new. It needs Linux, and a disk that has `flock` and can swap two names, such as ext4,
XFS or Btrfs.

This page uses a few words of its own:

- An *atlas* is a folder that has a *sheet*, which is one large picture with all the icons on it,
  and an *index*, which says where each one is.
- A *previewer* is any program that shows the icons. It locks the index that it's using, and that
  index is then *held*, so its pixels stay as they are.
- A *saver* is any `save`, `remove`, `reclaim` or `compact`. It shows its work by a *switch*, which
  replaces the index. A previewer *follows* by holding the new index, and letting go of the old.

## Saving icons

Build the program with `stet release -o out/iconsheet`, and put out/ on your PATH.

An icon is a file NAME.pam that has one 8-bit [PAM](https://netpbm.sourceforge.net/doc/pam.html)
picture for each of its sizes, one after another. In an empty folder, this example makes an icon in
two sizes, saves it in a new atlas, reads it back and removes it. The comments show what it prints.

```sh
square() {
  printf 'P7\nWIDTH %s\nHEIGHT %s\nDEPTH 4\nMAXVAL 255\nENDHDR\n' "$1" "$1"
  head -c $(($1 * $1 * 4)) /dev/urandom
}
{ square 16; square 32; } > pen.pam

iconsheet atlas init --width 64 --height 64 --padding 1
iconsheet atlas save pen.pam
# changed 1 icon, drew 2 pictures, moved 0
# reclaimed 0 areas of 0 pixels
# 1 icon and 2 pictures on a sheet of 64x64: 36.1% packed, 0.0% held, 63.8% vacant
iconsheet atlas list
# pen 16x16+35+1 32x32+1+1
iconsheet atlas export pen > copy.pam
iconsheet atlas remove pen
# removed 1 icon
# reclaimed 2 areas of 1,480 pixels
# 0 icons and 0 pictures on a sheet of 64x64: 0.0% packed, 0.0% held, 100.0% vacant
```

In those reports, the packed part of the sheet has the current icons, and the held part has old
pictures that only previewers still need.

A save draws into gaps on the sheet. If they're too small, it makes up to eight moves to open space,
or else enlarges the sheet. Those eight moves share one `--wait`, which is 1s unless you set it. If
previewers haven't followed them all by then, the save enlarges the sheet after all.

| Command | What it does |
|-|-|
| `init` | It makes an atlas in a new or empty folder. |
| `save FILE...` | It adds these icons, or replaces all of their sizes. |
| `remove NAME...` | It removes these icons. |
| `list` | It prints where every icon is. |
| `export NAME` | It prints one icon's sizes as PAM. |
| `check` | It compares each picture with its checksum. Saving a damaged icon again mends it. |
| `reclaim` | It wipes what a killed saver or a departed previewer left, and prints the report. The other savers clear up too. |
| `compact` | It repacks every picture onto a tight sheet, or onto one that's exactly `--width` wide. |
| `hold` | It prints the index on one line, and holds it until standard input ends. |

A command exits with 1 for a failure, and 2 for a wrong command line.

## Compacting

Run `compact` when the report shows much of the sheet vacant, and you don't expect to fill it again
soon, since the next save will probably have to enlarge it. It copies every picture to a new sheet,
so the disk needs room for both.

Previewers can keep running, and get `--wait` to follow each switch. If one stays behind, `compact`
warns, and the old sheet stays until that one has gone. A sheet's file is named by its width, so
`compact` fails with "held" if a previewer keeps a sheet of the very width that it needs. That may
leave the atlas at another width, so run it again once the previewer has gone.

## Staying within a graphics card's limit

If your card takes no texture with a side over 8192, say so on every save, since the limit isn't
remembered:

```sh
iconsheet atlas save --max-side 8192 *.pam
```

Once the sheet can't grow, a save may move any number of pictures. It may copy them to a new sheet,
usually a pixel wider or narrower, which previewers then have to load. The disk needs room for both.

A plain `compact` knows nothing of the limit, and can take the sheet over it. Use
`compact --width 8192`, and check the height that it prints. If one picture needs all 8192 columns,
close your previewers first, since that compaction may pass through a wider sheet.

A save with a limit can fail in three more ways, and each leaves your icons as they were.

- **"already"** means that a side was over the limit before the save. Compact the sheet as above.
- **"full"** means that it found no way to fit the pictures, padding included. If the message blames
  a previewer, save again once that has followed. Otherwise compact the sheet as above, and save
  again, before you remove any icons.
- **"held"** is rare. It means that a previewer followed one switch and not the next, and may leave
  the sheet narrower or taller. Save again once that previewer has gone.

A save may say "full" though the pictures would fit, for two reasons.

- **It doesn't try every arrangement.** In random trials, it missed about two in five of the fits
  that were 90% to 95% packed. It can miss one under 80% too. On sheets 30 to 70 pixels wide, with a
  strip across and a few large pictures, 17 of 6,000 random saves were "full" though the old and new
  pictures together needed only 60% to 80%. All 17 worked after `compact --width`.
- **A new sheet needs another width.** If the pictures need all 8192 columns, both before the save
  and after it, the new ones have to fit beside the old, so even a redraw may be "full". Leave a
  column to spare, if you can.

## Copying and mending

This copies `atlas` to `copy`, once savers have finished. It follows links, and the copy gets its
name only when it's whole. If `copy` is there already, other than as an empty folder, it fails and
leaves that alone, so give each backup its own name. A kill may leave a `copy.XXXXXX` to remove.

```sh
sh -ec '
  exec 3< atlas/.; flock 3
  part=$(mktemp -d copy.XXXXXX)
  tidy() { rm -rf "$part"; }; trap tidy EXIT
  cp -RLp --sparse=never /dev/fd/3/. "$part"
  sync -f "$part"; mv -T "$part" copy; sync -f copy'
```

**Stop your previewers before you put a copy's files back.** Otherwise saves can fail with "it
already exists", until those previewers have gone.

**Savers refuse a sheet that has a hard link,** as after `cp -al one two`, since a change would show
in both atlases. A link that's made while a saver is running may not be noticed. To separate the two
and keep both, stop the previewers of `two`, and run this. It needs the folder's own name, and not a
link to it. If it fails, `two` is still whole, and you can run it again.

```sh
sh -ec '
  if [ -L two ]; then echo "two is a symbolic link" >&2; exit 1; fi
  cd ./two; exec 3< .; flock 3
  trap "rm -f .part" EXIT
  for file in ./*; do
    if [ -d "$file" ]; then continue; fi
    cp -p --sparse=never --remove-destination "$file" .part
    sync .part; mv .part "$file"
  done
  sync .'
```

**If the sheet is short or missing,** as after an interrupted copy, `check` fails, and names any
icons that are lost. The next saver warns, and fills the sheet out with transparent pixels. Save the
icons that `check` named, and restart any previewer that had the old sheet open.

**If the sheet has holes,** as a sparse copy or one from an early version does, a failing disk and a
power cut can lose a save that said it worked. While no saver or previewer is running, replace such
a sheet by a `cp --sparse=never` copy.

**After a full disk,** or any other error, a command gives back the files or rows that it added,
unless it has already switched to them. If it's killed, or that fails too, run `reclaim`, or run
`init` again if that's what failed.

## Writing a previewer

1. Open `atlas/index.json` to read, and take a shared `flock` on it.
2. If that name now leads to another inode, close the file and start again.
3. Parse it. `icons` has a list of keys for each name, and `pictures` has the `x`, `y`, `width` and
   `height` for each key, without the padding.
4. Read or map `atlas/sheet-WIDTH.rgba`, where WIDTH is the index's `width`. It's RGBA, row by row.
5. When `index.json` is replaced, hold the new one and close the old, which frees its areas.

Running `hold` does the first two steps for you. test/previewers.py has a whole previewer. If the
folder itself may be replaced, open it first, and open both files through it, with `openat`.

## How long it takes

Restyling or compacting 2,000 icons in seven sizes took 1 to 2 s. Among 200,000 small pictures,
changing one icon took 1 s, and replacing them all took 7 s. A large atlas with pictures of a
thousand different heights is slower, at 20 to 30 s for a save or a compaction. A save keeps the
pictures that it's given in memory.

## What's proved and what's tested

`stet prove --thorough` checks the proofs, and `stet test --thorough --scripts` runs the tests,
apart from those in slow/. The proofs trust the system to do what the program's calls say, every
saver to take its turn, and two different pictures never to have one SHA-256.

**It's proved that pixels which are in use are safe.**
- No write touches a pixel, or its padding, that the current index or a held one names. This is
  checked before each area is written. Such an index is never removed, and its sheet is never
  removed, replaced or cut short.
- A saver looks for holds before it wipes, trims or removes anything. `hold` and the commands that
  read use an index that was still current once they had locked it.
- No two rectangles share a pixel, padding included, all are on the sheet, and every size of every
  icon has one. A proved check tests this whenever an index is read or written.
- A command keeps to one atlas, even if the folder is moved. A saver opens the sheet for writing
  only after it has looked for a second hard link, and found none.

**It's proved that each command changes just what it should.**
- `save` gives each icon just the pictures that were decoded from its file, and `remove` takes just
  the icons that it names. Each does that in one switch, and leaves the other icons as they were.
- A save with `--max-side N` never switches to a sheet that has a side over N. If it says "full" or
  "already", every icon has the same pictures, and the sheet has the same size.
- `compact` never changes which pictures an icon has, or the padding. If it succeeds, the sheet is
  as wide as `--width` says, or without that has no more area than before. It passes through a sheet
  that's wider than its last only to keep the width, if each narrower one was held or is too narrow.
- Before a switch, each new or moved picture has been drawn in its place, byte for byte and with
  transparent padding. Nothing else is drawn.

**It's proved that the steps which guard against failures are taken.**
- A switch comes only after the new index, the sheet and a new sheet's name have been flushed. If
  that fails, or the switch does, the command tries no further switch. It clears up only once it has
  looked again, and found that the switch didn't happen.
- Restoring a sheet writes only zeros, and only past the end of the file as it was found. If it
  fails, it cuts off no more than it added.

**Everything else is only tested.**
- The tests show that those steps are enough to leave all the old icons or all the new. They
  simulate kills, power cuts, and a full or failing disk, at each file operation of small changes
  and at random ones of large saves. Random sessions are compared with a model.
- They show that locks are kept for long enough, both in simulated races and with real previewers
  beside savers that get killed.
- They show that a save or `compact` succeeds at all. That covers finding room, waiting for
  previewers, when a save is refused, the length of a sheet's file, tight packing and speed.
- They show that space comes back, that damage can be mended, and that a refusal for a hard link or
  a permission changes no icon. `reclaim` works on a full disk, though Btrfs may need space first.
- They cover reading PAM, naming icons and pictures, the index's JSON and what the commands print.
- They run the first example and the two commands for copying as they're printed here. Those two
  haven't been tried with a power cut.
