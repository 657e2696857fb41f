# Notes

## Open questions
- **Is a letter a patch or a fabric?** Both drawings work. Touching squares of one letter are one
  patch, and a letter that's used again elsewhere is another patch of the same fabric.
- **Is an awkward join refused?** No, it's allowed and marked, since some blocks can't be made
  without one. Only pieces that don't touch are refused.
- **Does "a whole quilt" include sewing the blocks together?** It's taken as a number of copies of
  one block. Seams between blocks, sashing and borders aren't planned or pressed.
- **Is a turned unit identical?** Yes, and a mirrored one isn't. So a one-way print needs a fabric
  of its own for each direction, and the quilter has to watch which way up it lies.

## Rules that must always hold
1. Every patch is used exactly once, whatever I join, unpick, undo or load.
2. A join is called straight only when the two units share one complete edge.
3. Every cutting size has the seam allowance on every side, so the block finishes at its drawn size.
4. Seams that meet and are pressed the same way are always marked, and no others are.
5. A seam that I pressed myself stays that way. If I pressed none and every join is straight, all
   seams that meet lie opposite.
6. The steps make exactly my quilt: only identical units share a batch, and nothing is left over
   or missing.
7. Saving never replaces my drawing or a file that isn't sewing steps, and what I saved comes back.
