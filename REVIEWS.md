# Reviews

## 2027-01-09, of bf8a9ff

**Tried, with the built program.** No icon was damaged, except in gap 6 below. No held pixel was
overwritten, no save passed its limit, and nothing panicked.
- 5,000 random sessions of saves with `--max-side`, removals, compactions, holds and sheets cut
  short, with every current and held picture compared with a model after each step.
- 2,300 tight sheets with a column to spare, each redrawn 25 times. None was refused.
- The ticket's theme through 14 retouches and restyles, and then filled to 97.8% between restyles.
- 200,000 small pictures, pictures of a thousand heights, and one picture of 2.3 GB.
- Two savers and three previewers at once, about 30 kills, a limit on file size, output to
  /dev/full, another owner's atlas, `export` piped into `save`, and odd names, limits and waits.
- Not tried: power cuts and failing flushes, and so not the gap for sparse sheets in NOTES.md.

### Bug: redrawing one icon is "full" on a sheet that's nearly half vacant

```sh
pic() {
  printf 'P7\nWIDTH %s\nHEIGHT %s\nDEPTH 4\nMAXVAL 255\nENDHDR\n' "$1" "$2"
  head -c $(($1 * $2 * 4)) /dev/urandom
}
iconsheet atlas init --padding 0
pic 1024 32 > strip.pam; pic 256 256 > logo.pam
for i in $(seq 100 999); do pic 32 32 > i$i.pam; done
iconsheet atlas save --max-side 1024 strip.pam logo.pam i*.pam
iconsheet atlas remove $(seq -f i%g 100 2 999)   # 1024x1024, 46.6% vacant
pic 256 256 > logo.pam
iconsheet atlas save --max-side 1024 logo.pam
```

**Right answer.** The last save works. The ticket says that "redrawing icons in the sizes they have
needs no more room than before", and that the save "may move any number of pictures". No previewer
is running, and the vacant space is seven times the logo's. After `compact --width 1024`, the same
save works, on a sheet of 1024x900.

**What it did.** It exited 1 with "the sheet is full: no room was found within 1024x1024". README.md
then tells the user to remove icons, though none has to go.

NOTES.md describes this ("only the gaps, the eight moves and more rows"). It's listed as a bug since
the ticket rules it out, and it isn't the open question's case: here the new picture fits beside
all the old ones, so no rule stands in the way.

### Known gaps that could hurt a user, for the owner to decide
1. **A redraw is "full" whenever the pictures need every column, and the new ones don't fit beside
   the old.** This is the open question in NOTES.md, and ordinary icons reach it. With padding 0 and
   `--max-side 1024`, save 13 icons of 256x256 (81% packed), and redrawing four is refused. Add one
   8190x4 picture to the ticket's theme (79%), and redrawing 600 icons, or restyling, is refused.
2. **A redraw can be "full" even if the pictures would fit with a column to spare,** since repacking
   may miss a fit. On a 24x24 sheet with padding 0 and `--max-side 24`, save 12x11, 11x7, 10x9, 8x12,
   5x6, 8x6 and 7x7, one icon each, and then redraw them all. That's refused, though they fit 23x24.
   An exact search found such a fit for 21 of 1,014 refused sets.
3. **The command that "already" suggests can show previewers a sheet over the limit.** On the
   ticket's own 8192x15818 sheet, the message suggests `compact --width 8192`, which switches to
   8193x6478 on its way. With a previewer that didn't follow, it failed with "held", and stayed
   there. README.md suggests 8191, but the message doesn't.
4. **A plain `compact` can take a sheet over the limit.** 2,200 of the ticket's icons, saved within
   8192, went from 7632x8192 to 6600x8838. The ticket does leave `compact` as it was.
5. **A save with `--max-side` can fail with "held", and change the sheet's size.** On an 8x8 sheet
   with padding 0, replace a 7x8 icon by an 8x8 one, while a previewer follows one switch and then
   stops. The sheet is left 7 wide, with the old icon. Saving again worked once that one had gone.
6. **A `cp -al` during a save gives a copy that the save then damages, with no warning.** It was made
   while `save --wait 3s` waited for a previewer. `check` passed on the copy at first, and said "b is
   damaged" once the save had exited 0.

Also seen: adding 131 icons to 14,000 pictures of a thousand heights, which filled 89% of 8192x8192,
took 50 s. Other saves of that atlas took 4 to 20 s, and those of ordinary themes under 3 s.

## 2027-01-09, of fce7494

The code is the same as above, so that bug and those gaps still stand.

**Tried, with the built program.** No icon was damaged, and nothing panicked.
- Nine small saves, moves, enlargements, saves at a limit, removals and compactions, with each open,
  read, write, flush, lock, swap and removal failed or killed in turn by `strace`: 1,673 runs. Each
  left the old icons or the new, and running it again finished the job and left no stray file.
- Power cuts after each of those calls, by replaying the trace on a model of a disk that loses any
  writes and names that aren't flushed. The command was run again on each of the 483 states found.
- 13,000 random compactions, with holds and restored sheets, against that ticket's rules. Themes of
  200 to 700 icons, with paddings from 0 to 255, ended at least 98% packed.
- Odd PAM headers, pixels that look like a header, icons named `help` or `@2x`, closed standard
  streams, a new sheet's group and attributes, and atlases that were built up over many saves.
- Not tried: a real power cut, or a real failing flush on a sparse sheet.

### Bug: adding one large picture to a big atlas takes minutes

```python
import os, random, subprocess
def run(*args): subprocess.run(["iconsheet", "atlas", *args], check=True)
def pic(name, w, h):
    header = b"P7\nWIDTH %d\nHEIGHT %d\nDEPTH 4\nMAXVAL 255\nENDHDR\n" % (w, h)
    with open(f"{name}.pam", "wb") as file: file.write(header + os.urandom(w * h * 4))
    return f"{name}.pam"
side = random.Random(1).randint
run("init")
for at in range(0, 200_000, 5000):
    run("save", *(pic(i, side(8, 32), side(8, 32)) for i in range(at, at + 5000)))
run("remove", *map(str, range(0, 200_000, 3)))   # 7632x14907, 43.3% vacant
run("save", pic("logo", 2048, 2048))
```

**Right answer.** The last save takes seconds. README.md gives 1 s for changing one icon among
200,000 pictures, and 7 s for replacing them all. On a copy of this atlas, `compact` took 9 s, and
the same save then took 1 s.

**What it did.** The release build computed for 3 min 23 s on an idle machine, during which no other
saver can have its turn. It then moved nothing and added rows, and the atlas was right.

Square icons show it too. With 50,000 in sizes 16, 22, 24 and 32, saved 1,000 at a time, and every
third removed, adding a 1024x1024 picture took 29 s, and a 2048x2048 one 101 s. With 2,000 icons in
seven sizes, the worst seen was 7 s.

### More gaps that could hurt a user, for the owner to decide
7. **README.md's ways to copy an atlas can leave no usable copy, with no warning.**
   - If `atlas` is a symbolic link, which NOTES.md allows, `flock atlas cp -a atlas copy` copies only
     the link. An icon that was then removed from `atlas` was gone from `copy` too.
   - Run a second time, it copies into `copy/atlas`. `copy` keeps the old icons, and passes `check`.
   - If the line that separates hard links fails partway, as on a full disk, running it again puts
     the partial copy in the place of `two`. The whole atlas is then in `two/two`.
8. **All the moves of a save share one `--wait`,** though `--help` says that it's "how long
   previewers get to follow a move". A 96x64 sheet with padding 0 had two 32x32 icons down its
   middle, and two 64x32 icons were saved. With a previewer that takes 0.6 s to follow each switch,
   the save made both moves and still grew the sheet to 96x100. At 0.4 s it stayed 96x64.
9. **Putting back a copy's files while a previewer runs can block saves, with an unclear message.**
   Copy an atlas, start `hold`, save an icon, and run `mv copy/* atlas/`. The next save fails with
   `"atlas/side-1.json": it already exists`. It worked once that previewer had gone.
