# Notes

## Open questions
None.

## Rules that must always hold
1. Every patch is used exactly once, whatever I join, unpick, undo or load.
2. A join is called straight only when the two units share one complete edge.
3. Every cutting size has the seam allowance on every side, so the block finishes at its drawn size.
4. Anywhere in the top, seams that meet and are pressed the same way are marked, and no others are.
   With either `press` setting, such a clash is left only where my own pressing or an awkward seam
   forces one.
5. A seam that I pressed myself stays that way in every block, turning with it.
6. With `press: outward`, a seam that I haven't pressed, and that meets no other, goes outward.
   `press` never changes the joins, what's cut, or any size.
7. The steps make exactly the top that I laid out, at its stated size: only identical units share a
   batch, and nothing is left over or missing.
8. Saving never replaces my drawing or a file that isn't sewing steps, and what I saved comes back,
   whatever notes follow the outline. The program asks before a save replaces another block's steps,
   another window's, or notes that I typed in, and before `q` loses my plan.

## Other rules

### The block's file
- Any kind of line break ends a line, including a lone CR.
- Lengths are exact to four decimal places, and any other, such as 1/3, is refused.
- Letters with no `fabric` line count as lighter than those that have one.
- No two fabrics have one name. A letter B with no `fabric` line is called "fabric B", so that name
  is then refused for any other.
- A strip that gives a color to a fabric that has one is still that fabric, and it keeps its first
  color. One that had no color takes it.
- A turn of 1 or 3 is refused for a block that isn't square, even where the pattern is cut off.

### Joining
- An awkward join is allowed. Only pieces that don't touch are refused.
- A complete edge is a unit's whole outermost side, in one unbroken line. So the end of an L's arm
  counts, and an edge that the unit reaches past elsewhere doesn't.
- `a` keeps the joins that are there, prefers lines that cross the whole block, and then rows, and
  nests turned copies alike. It leaves a stuck group of pieces loose, and also each unit that its
  order would sew onto that group. Once the group is joined, `a` finishes the block.
- Unpicking a seam also takes out the later seams that hold it, with their pressing choices.
- On a patch's row, `x`, `p` and `P` act on the first seam that the patch is sewn by.

### Pressing
- Two seams meet as soon as both are sewn, before the seam that crosses them is. That goes for seams
  between blocks too, so an unfinished block can already have batches and clashes.
- A clash is forced when it can't be taken away without making another, and turning over any one
  seam of one block wouldn't lower the count. Where awkward seams meet each other, turning several
  at once may do better.
- With `darker`, the block's own pressing sends a chain of seams that's free to go either way mostly
  toward the darker fabric, and in a tie, toward the side with fewer patches, even if the other way
  would make larger batches of turned copies. Blocks depart from it only to avoid clashes, and each
  shares an earlier block's pressing if it can.
- With `outward`, a part's area is that of its patches, the darker part is the one that's darker
  along more of the seam, and a last tie goes to the one that's first in the outline. Turning the
  fewest seams inward decides where along a chain a forced clash is left. It also comes before
  sharing a batch, so there may be more than two. Where either half of a chain with no clash could
  be turned, blocks share a pressing if they can, and then the earliest seam stays outward.
- With no sashing, seams between blocks go right in odd rows and left in even ones, and the long
  seams go down, whichever fabric is darker.
- Seams are pressed toward sashing, away from cornerstones, and toward the newest border. A long
  seam is pressed toward its sashing row.

### The steps
- A turned unit, block or row is identical. One that's mirrored, sewn in a different order or
  pressed differently isn't. So a one-way print needs a fabric of its own for each direction. And
  two blocks that are pressed differently share a batch if one is the other turned, in which case
  the map shows a turn that `turn` didn't ask for.
- Strips are counted together with any patches of the same fabric and size, either way round.
- An unfinished or awkward plan can be saved, and its steps begin with a warning. While the block is
  unfinished, everything is cut, but the sewing stops short of the rows.

### The screen
- In a quilt, the top left block's pressing is shown as the block is drawn, before any turn, and `p`
  turns that over. The count of clashes at the top covers the whole quilt.
- When the block doesn't fit, the picture scrolls to the highlighted seam, before it's joined and
  after, and prefers a `!` at one of that seam's own corners. Where seams clash at an inside corner,
  the `✗` takes the place of the `!`.

### Loading, saving and quitting
- The saved outline ends with the line that names the last of the block's patches. Any later lines
  are notes, whatever they say, and anything else on that line is part of the outline.
- The program won't start if the steps file holds something else, or an outline that doesn't fit
  the block's patches by their names.
- The steps file can't be a symbolic link. One that leads out of the working folder is refused at
  the start, and one inside it is loaded, but can be saved only if `--out` names it.
- Both `s` and `q` ask first if the steps file isn't as this run loaded or last saved it, as when
  one has appeared since. `s` just writes a file that has gone, while `q` asks about that, and about
  one that can't be read. `s` also asks if what was loaded wasn't just this block's own steps, so
  the first save after the block is edited asks. `q` also asks if the steps are unsaved or out of
  date. Ctrl-C and closing the terminal don't ask.
- A save rewrites the whole steps file, with any notes in it. If a save on the way out is refused,
  the program stays open.
