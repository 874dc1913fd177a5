# Notes

## Open questions about the spec
- Does "keeping all sizes of one icon together" also mean side by side on the sheet? It's taken to
  mean that they switch in one index. Two icons that share a rectangle can't both be kept adjacent.
- The spec names no picture format. Icons come and go as PAM, the raw RGBA format of Netpbm.
- The spec doesn't say how a previewer holds an index. It takes a shared `flock` on the index file,
  so a previewer that dies lets go by itself.

## Rules that must always hold
1. The pixels that the current index names are never overwritten.
2. While my previewer holds an index, its pixels stay as they are, however many saves follow.
3. No two distinct rectangles overlap, padding included, and none leaves the sheet.
4. I never see some sizes of an icon from one save and some from another.
5. After a kill, a power cut or a failing disk, I have the icons from before the save or the ones
   from after it. If the save said that it worked, I have the ones from after.
6. Moving pictures or enlarging the sheet never changes how any icon looks.
7. Space that no current or held index names comes back, even after a kill.
