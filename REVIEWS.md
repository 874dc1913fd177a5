# Reviews

## 2027-01-09, of bf8a9ff

**Tried, with the built program.** No icon was damaged, except in gap 6 below. No held pixel was
overwritten, no save passed its limit, and nothing panicked.
- 5,000 random sessions of saves with `--max-side`, removals, compactions, holds and sheets cut
  short, with every current and held picture compared with a model after each step.
- 2,300 tight sheets with a column to spare, each redrawn 25 times. None was refused.
- The ticket's theme through 14 retouches and restyles, and then filled to 97.8% between restyles.
- 200,000 small pictures, pictures of a thousand heights, and one picture of 2.3 GB.
- Two savers and three previewers at once, about 30 kills, a limit on file size, output to
  /dev/full, another owner's atlas, `export` piped into `save`, and odd names, limits and waits.
- Not tried: power cuts and failing flushes, and so not the gap for sparse sheets in NOTES.md.

### Bug: redrawing one icon is "full" on a sheet that's nearly half vacant

```sh
pic() {
  printf 'P7\nWIDTH %s\nHEIGHT %s\nDEPTH 4\nMAXVAL 255\nENDHDR\n' "$1" "$2"
  head -c $(($1 * $2 * 4)) /dev/urandom
}
iconsheet atlas init --padding 0
pic 1024 32 > strip.pam; pic 256 256 > logo.pam
for i in $(seq 100 999); do pic 32 32 > i$i.pam; done
iconsheet atlas save --max-side 1024 strip.pam logo.pam i*.pam
iconsheet atlas remove $(seq -f i%g 100 2 999)   # 1024x1024, 46.6% vacant
pic 256 256 > logo.pam
iconsheet atlas save --max-side 1024 logo.pam
```

**Right answer.** The last save works. The ticket says that "redrawing icons in the sizes they have
needs no more room than before", and that the save "may move any number of pictures". No previewer
is running, and the vacant space is seven times the logo's. After `compact --width 1024`, the same
save works, on a sheet of 1024x900.

**What it did.** It exited 1 with "the sheet is full: no room was found within 1024x1024". README.md
then tells the user to remove icons, though none has to go.

NOTES.md describes this ("only the gaps, the eight moves and more rows"). It's listed as a bug since
the ticket rules it out, and it isn't the open question's case: here the new picture fits beside
all the old ones, so no rule stands in the way.

### Known gaps that could hurt a user, for the owner to decide
1. **A redraw is "full" whenever the pictures need every column, and the new ones don't fit beside
   the old.** This is the open question in NOTES.md, and ordinary icons reach it. With padding 0 and
   `--max-side 1024`, save 13 icons of 256x256 (81% packed), and redrawing four is refused. Add one
   8190x4 picture to the ticket's theme (79%), and redrawing 600 icons, or restyling, is refused.
2. **A redraw can be "full" even if the pictures would fit with a column to spare,** since repacking
   may miss a fit. On a 24x24 sheet with padding 0 and `--max-side 24`, save 12x11, 11x7, 10x9, 8x12,
   5x6, 8x6 and 7x7, one icon each, and then redraw them all. That's refused, though they fit 23x24.
   An exact search found such a fit for 21 of 1,014 refused sets.
3. **The command that "already" suggests can show previewers a sheet over the limit.** On the
   ticket's own 8192x15818 sheet, the message suggests `compact --width 8192`, which switches to
   8193x6478 on its way. With a previewer that didn't follow, it failed with "held", and stayed
   there. README.md suggests 8191, but the message doesn't.
4. **A plain `compact` can take a sheet over the limit.** 2,200 of the ticket's icons, saved within
   8192, went from 7632x8192 to 6600x8838. The ticket does leave `compact` as it was.
5. **A save with `--max-side` can fail with "held", and change the sheet's size.** On an 8x8 sheet
   with padding 0, replace a 7x8 icon by an 8x8 one, while a previewer follows one switch and then
   stops. The sheet is left 7 wide, with the old icon. Saving again worked once that one had gone.
6. **A `cp -al` during a save gives a copy that the save then damages, with no warning.** It was made
   while `save --wait 3s` waited for a previewer. `check` passed on the copy at first, and said "b is
   damaged" once the save had exited 0.

Also seen: adding 131 icons to 14,000 pictures of a thousand heights, which filled 89% of 8192x8192,
took 50 s. Other saves of that atlas took 4 to 20 s, and those of ordinary themes under 3 s.
