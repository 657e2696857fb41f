# Notes

## Open questions
None.

## Rules that must always hold
1. Every patch is used exactly once, whatever I join, unpick, undo or load.
2. A join is called straight only when the two units share one complete edge.
3. Every cutting size has the seam allowance on every side, so the block finishes at its drawn size.
4. Anywhere in the top, seams that meet and are pressed the same way are marked, and no others are.
5. A seam that I pressed myself stays that way in every block, turning with it. If I pressed none
   and every join is straight, all seams that meet lie opposite, anywhere in the top.
6. The steps make exactly the top that I laid out, at its stated size: only identical units share a
   batch, and nothing is left over or missing.
7. Saving never replaces my drawing or a file that isn't sewing steps, and what I saved comes back.
   It asks before it replaces another block's steps, another window's, or notes that I typed in.
8. `press` never changes the joins, what's cut, or any size.
9. With either `press` setting, a clash is left only where my own pressing or an awkward seam forces
   one.
10. A seam that I haven't pressed, and that meets no other, goes outward with `press: outward`.
11. `q` never loses my plan without asking, and a note after the outline never stops it from loading.

## Other rules
- An awkward join is allowed and marked. Only pieces that don't touch are refused.
- A turned unit is identical, and a mirrored one isn't. So a one-way print needs a fabric of its own
  for each direction.
- That goes for blocks and rows too. Two blocks that are pressed differently share a batch if one is
  the other turned, and the map then shows a turn that `turn` didn't ask for.
- A complete edge is a unit's whole outermost side, in one unbroken line. So the end of an L's arm
  counts, and an edge that the unit reaches past elsewhere doesn't.
- Seams meet where four patches come together and two different seams run end to end. That counts
  as soon as both are sewn, before the seam that crosses them is. It goes for seams between blocks
  too, so an unfinished block can already have batches and clashes.
- With `darker`, the block's own pressing sends a chain of seams that's free to go either way mostly
  toward the darker fabric, and in a tie, toward the side with fewer patches. That isn't changed to
  make larger batches of turned copies.
- With `outward`, the block's own pressing sends each seam that isn't mine toward the part with fewer
  patches, then the one whose patches have less area, then the one that's darker along more of the
  seam, and last the one that's first in the outline.
- If the block's own pressing clashes nowhere in the quilt, every block keeps it.
- With `darker`, blocks otherwise depart from it to avoid clashes, and each shares an earlier block's
  pressing if it can. With straight seams, no turns and no pressing by hand, there are two batches of
  blocks at most.
- A clash is forced when it can't be taken away without making another, and turning over any one
  seam of one block wouldn't lower the count. With straight seams that's the least count possible.
  Where awkward seams meet each other, turning several at once may do better.
- A block with no `quilt` line is pressed just as with `quilt: 1 x 1`.
- With `outward`, a seam that isn't mine goes inward only where turning it outward would raise the
  count of clashes. With straight seams, as few go inward as the least count allows, which also
  decides where along a chain a forced clash is left.
- Turning the fewest seams inward comes before sharing a batch, so there may be more than two. Where
  either half of a chain with no clash could be turned, blocks share a pressing if they can, and
  then the earliest seam stays outward.
- With no sashing, seams between blocks go right in odd rows and left in even ones, and the long seams
  go down. The fabrics' darkness isn't looked at.
- Seams are pressed toward sashing, away from cornerstones, and toward the newest border. A long
  seam is pressed toward its sashing row.
- Strips are counted together with any patches of the same fabric and size, either way round.
- A strip that gives a color to a fabric that has one is still that fabric, and it keeps its first
  color. One that had no color takes it.
- While the block is unfinished, everything is cut, but the sewing stops short of the rows.
- The outline and the block's picture show the top left block's pressing, as the block is drawn, and
  `p` turns that over. The outline marks a seam that clashes in any block, and the count at the top
  covers the whole quilt.
- When the block doesn't fit, the picture shows part of the highlighted seam, before it's joined and
  after. If a `!` shows anywhere on that seam, one is in view, and its own corners come first. Where
  seams clash at an inside corner, the `✗` takes the place of the `!`.
- A turn of 1 or 3 is refused for a block that isn't square, even where the pattern is cut off.
- Units that look alike but are sewn in a different order, or pressed differently, are separate
  batches.
- `a` keeps the joins that are there, prefers lines that cross the whole block, and then rows, and
  nests turned copies alike. It leaves a stuck group of pieces loose, and also each unit that its
  order would sew onto that group. Once the group is joined, `a` finishes the block.
- Unpicking a seam also takes out the later seams that hold it, with their pressing choices.
- On a patch's row, `x`, `p` and `P` act on the first seam that the patch is sewn by.
- Any kind of line break ends a line of the block's file, including a lone CR.
- Lengths are exact to four decimal places, and any other, such as 1/3, is refused.
- Letters with no `fabric` line count as lighter than those that have one.
- No two fabrics have one name. A letter B with no `fabric` line is called "fabric B", so that name
  is then refused for any other.
- An unfinished or awkward plan can be saved, and its steps begin with a warning.
- Saving rewrites the whole steps file, with any notes in it. It asks first unless the file is as
  this run last saved it, or is as it was loaded and held just this block's own steps. So the first
  save after the block is edited asks too.
- The saved outline ends with the line that names the last of the block's patches. Any later lines
  are notes, whatever they say, and anything else on that line is part of the outline.
- The program won't start if the steps file holds something else, or an outline that doesn't fit
  the block's patches by their names.
- The steps file can't be a symbolic link. One that leads out of the working folder is refused at
  the start, and one inside it is loaded, but can be saved only if `--out` names it.
- `q` asks first if the steps are unsaved or out of date, or if their file isn't as this run loaded or
  last saved it. That includes one that has appeared since, or can't be read. If the save is then
  refused, the program stays open. Ctrl-C and closing the terminal don't ask.
