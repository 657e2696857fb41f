# Notes

## Open questions
- **Is a letter a patch or a fabric?** Both drawings work. Touching squares of one letter are one
  patch, and a letter that's used again elsewhere is another patch of the same fabric.
- **Is an awkward join refused?** No, it's allowed and marked, since some blocks can't be made
  without one. Only pieces that don't touch are refused.
- **Does "a whole quilt" include sewing the blocks together?** It's taken as a number of copies of
  one block. Seams between blocks, sashing and borders aren't planned or pressed. So two nine
  patches that are set side by side meet with their seams lying the same way, and that isn't marked.
- **Is a turned unit identical?** Yes, and a mirrored one isn't. So a one-way print needs a fabric
  of its own for each direction, and the quilter has to watch which way up it lies.
- **Should pressing be chosen to make batches larger?** It isn't. Where darkness and bulk both tie,
  turned copies may be pressed differently, as the four patches in `ABXCA` over `CDXDB` are. They're
  then sewn in separate steps, unless `p` makes them agree.
- **Should `a` join what it can inside a stuck group?** It doesn't, so a pinwheel whose arms are
  pieced is joined wholly by hand.
- **Should a plan survive a change to the block's letters?** Only if the patches keep their names.
  Otherwise the program won't start until the old steps are moved away.
- **Should Ctrl-C ask about unsaved work?** It doesn't, and nor does closing the terminal.
- **May the steps file be a symbolic link?** That isn't supported. One that leads out of the working
  folder is refused at the start, and one inside it is loaded, but can be saved only if `--out`
  names it.

## Rules that must always hold
1. Every patch is used exactly once, whatever I join, unpick, undo or load.
2. A join is called straight only when the two units share one complete edge.
3. Every cutting size has the seam allowance on every side, so the block finishes at its drawn size.
4. Seams that meet and are pressed the same way are always marked, and no others are.
5. A seam that I pressed myself stays that way. If I pressed none and every join is straight, all
   seams that meet lie opposite.
6. The steps make exactly my quilt: only identical units share a batch, and nothing is left over
   or missing.
7. Saving never replaces my drawing or a file that isn't sewing steps, and what I saved comes back.
   It asks before it replaces another block's steps, another window's, or notes that I typed in.

## Other rules
- A complete edge is a unit's whole outermost side, in one unbroken line. So the end of an L's arm
  counts, and an edge that the unit reaches past elsewhere doesn't.
- Seams meet where four patches come together and two different seams run end to end. That counts
  as soon as both are sewn, before the seam that crosses them is.
- A chain of seams that's free to go either way is pressed mostly toward the darker fabric, and in
  a tie, toward the side with fewer patches.
- Units that look alike but are sewn in a different order, or pressed differently, are separate
  batches.
- `a` keeps the joins that are there, prefers lines that cross the whole block, and then rows, and
  nests turned copies alike. It leaves a stuck group of pieces loose, and also each unit that its
  order would sew onto that group. Once the group is joined, `a` finishes the block.
- Unpicking a seam also takes out the later seams that hold it, with their pressing choices.
- On a patch's row, `x`, `p` and `P` act on the first seam that the patch is sewn by.
- Any kind of line break ends a line of the block's file, including a lone CR.
- Lengths are exact to four decimal places, and any other, such as 1/3, is refused.
- Letters with no `fabric` line count as lighter than those that have one.
- No two fabrics have one name. A letter B with no `fabric` line is called "fabric B", so that name
  is then refused for any other.
- An unfinished or awkward plan can be saved, and its steps begin with a warning.
- Saving rewrites the whole steps file, with any notes in it. It asks first unless the file is as
  this run last saved it, or is as it was loaded and held just this block's own steps. So the first
  save after the block is edited asks too.
- The program won't start if the steps file holds something else, or an outline that doesn't fit
  the block's patches.
- `q` asks first if the steps are unsaved or out of date.
