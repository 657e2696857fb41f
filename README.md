# Quilt Piecing Order

A full-screen terminal program that plans how to piece a quilt block. You nest the block's patches
into pairs, strips and larger units. It highlights each seam, catches inside corners, and presses
seams so that they lie opposite where they meet. Then it saves a cutting list and sewing steps, with
identical units batched for the whole quilt. Given the quilt's layout, it goes on to the rows,
sashing and borders.

    stet build
    tmp/main blocks/nine-patch.txt

Press Space, Tab and Enter to join the first pair, `a` to nest the rest, `v` to read the steps and
`s` to save them. There are more blocks to try in blocks/.

The steps go to nine-patch.steps.txt in the working folder, or to the file that `--out` names. Open
the block again, and you carry on from there. Two blocks with the same file name would share their
steps, so give one of them `--out`. You can type notes in the steps, above their OUTLINE heading
or on new lines at the very end. A save asks before it replaces them.

## Drawing a block

    name: Nine Patch
    square: 2
    blocks: 12
    fabric: A = navy #27406b
    fabric: B = cream #f1e8d0

    ABA
    BAB
    ABA

Touching squares of one letter are one patch, which has to be a rectangle. If a letter draws several
patches, they're called A1, A2 and so on. Only the grid is required. Spaces in it are ignored, and so
are lines that begin with #.

| Setting | Meaning | If it's left out |
|-|-|-|
| `name` | the block's title | Quilt block |
| `units` | `in` or `cm` | `in` |
| `square` | the finished side of one grid square, such as `2`, `7.5` or `1 1/2` | 2 in, or 5 cm |
| `allowance` | the seam allowance | 1/4 in, or 0.75 cm |
| `blocks` | how many of this block the quilt has | 1 |
| `fabric` | its letters, its name and, if you like, a color. List the darkest first | each letter is a fabric, and A is darkest |
| `press` | `darker` or `outward`: which way the program presses the block's seams | `darker` |

## Pressing outward

With `press: outward`, a seam in the block goes toward the part that has fewer patches. If the two
have equally many, it goes toward the one with less finished area, and failing that, toward the darker
fabric. So a Log Cabin is pressed toward each new log. That goes for awkward seams, unfinished blocks
and the blocks of a quilt. The seams that join blocks, rows, sashing and borders are pressed as usual.

There's one exception: lying opposite comes first. Where outward seams would clash, as in a Nine
Patch or in Log Cabins with no sashing, some are turned inward, which may take more batches of blocks.
A seam goes inward only where turning it outward would add a clash, and with straight seams, the
fewest possible do. With either setting, a clash is left only where your own pressing or an awkward
seam forces one, and it's marked.

`p` and `P` work as ever. A saved plan keeps its joins and your own pressing when you add, change or
remove the line.

## Laying out the quilt

    quilt: 3 x 4
    turn: 0 1 / 3 2
    sashing: 1 1/2 = cream
    cornerstones: navy
    border: 4 = red #b5332e

Add `quilt` to the block's file to plan the whole top. The other four settings need it. `blocks` may
then be left out, and otherwise has to agree.

| Setting | Meaning |
|-|-|
| `quilt` | blocks across and down, from 1 to 30 each way, with at most 65,536 patches in all its blocks |
| `turn` | each block's quarter turns clockwise, 0 to 3, in equally long rows parted by `/`. The pattern repeats from the top left. Only a square block may have 1 or 3 |
| `sashing` | a finished width and a fabric. A short strip goes between neighbors in a row, and a long one between rows |
| `cornerstones` | a fabric for a square wherever sashing crosses. It needs `sashing` |
| `border` | a finished width and a fabric. Repeat it for more, innermost first. Its sides go on first, and then its top and bottom |

A fabric that's named as one of the block's is that fabric. Any other is new, and may have a color.
No fabric's name can have `=` in it, on any line.

Blocks may have to be pressed differently for their seams to lie opposite, and are then sewn in
numbered batches. The map in the steps, and `w`, show each block's batch with an arrow to where its
top goes, so `2→` is a block of batch 2, turned a quarter clockwise.

## Keys

| Key | What it does |
|-|-|
| ↑ ↓ | Move through the outline. The picture highlights the selected unit's seam |
| ← → | Fold or unfold a unit |
| Space | Pick a piece, or put it down |
| Tab | Go to the next piece that fits the picked one |
| Enter | Join the picked piece to this one |
| a | Nest all the rest with straight seams |
| x | Unpick this seam |
| p, P | Press this seam the other way and keep it so, or hand it back to the program |
| u | Undo |
| v, s | View the steps, or save them |
| w | See the whole top. The arrows, Page Up, Page Down, Home and End scroll it, and Escape goes back |
| ?, q | List the keys, or quit |

`✓` is a straight seam, and `!` is one that isn't, or its inside corner. An arrow is the way to press,
with `*` if you chose it. `✗` marks seams that meet and are pressed the same way. Pieces are `stuck`
if no order of straight seams can put them together. In a quilt, the arrows are the top left block's,
and the outline has `✗` for a seam that clashes in any block.

## What's proved, and what's only tested

The proofs are about the plan that the program works out, for any block and any outline. They don't
rule out a panic. What comes before and after the plan is only tested: reading your letters, lengths
and settings, acting on your keys, saving, batching and counting the pieces, and each word, number,
arrow and mark in the steps or on the screen.

Proved:
- A block's patches cover each square of its grid just once.
- An outline uses every patch exactly once, through any joining, unpicking and pressing.
- A join is called straight just when its two units share one complete edge, both before you make it
  and after. Finding the inside corners is only tested.
- A piece's finished size is that of the smallest rectangle around its patches, and its cutting size
  adds the allowance on all four sides. Two pieces sewn side by side, less what the seam takes, add
  up to the larger unit.
- Wherever two of the blocks' seams meet end to end, inside a block or between two, that's listed as
  a clash just when they're pressed the same way. Giving each block its turn from the `turn` pattern
  is only tested. So is avoiding clashes, in the blocks and in the rows, sashing and borders.
- Every seam of every block is pressed. One that you pressed yourself goes to the side you chose.
- With `press: outward`, a seam that you haven't pressed, and that meets no other in any block,
  never goes toward the part with more patches, or with as many and more area. Going by the darker
  fabric in a tie is only tested. So is a seam that meets another, even in just some of the blocks.
- A straight seam's direction (left, right, up or down) points to the side that it's pressed toward.
  Two straight seams that meet inside a block get the same direction just when they're a clash.
- The top's finished size is what its blocks, sashing and borders add up to. In each step after the
  blocks, the parts are equally long at each seam, and add up to the step's size. That no step is
  missing, and that each takes the right parts, so that you end up with that top, is only tested.

Checked on every call:
- An outline that's loaded, or nested by `a`, goes through a proved check that it uses every patch
  once. If it doesn't, the file is refused, or `a` panics and changes nothing.
- A save looks at the file that it would replace, and stops unless that holds sewing steps. It asks
  first if they've changed since it last saw them.

Only tested, mostly on generated blocks against plain models:
- A model quilter cuts, turns, sews and presses as the steps say. She gets the planned blocks, at the
  sizes given and with nothing missing or over, and finds a clash just where the steps mark one.
- She sews whole tops too, and gets the one that's laid out, as the map and `w` show it.
- Pieces, blocks and rows share a batch just when they're identical.
- With straight seams and no pressing by hand, all seams that meet lie opposite, anywhere in the top.
  With `darker` and no turns either, there are two batches of blocks at most.
- With either setting, a clash is left only where it's forced, and with straight seams there are as
  few as possible. If the block's own pressing clashes nowhere, it's kept. A block alone is pressed
  as in a quilt of one.
- With `outward`, a seam that isn't yours goes inward only where turning it outward would add a
  clash. With straight seams, as few go inward as the least count of clashes allows.
- `press` changes no join, cut or size, and `darker` gives the same steps as no line at all.
- Pieces are called stuck just when no straight order exists, and `a` adds only straight seams.
- Each edit changes just its own seams, and undo puts them back.
- What's saved comes back, whatever notes follow it. A crash leaves the file whole, and no other
  kind of file is replaced.
- A save asks before it replaces another block's steps, another window's, or notes typed into them.
- `q` asks if the steps are unsaved, or their file has gone or changed.
- In a picture of any size, part of the highlighted seam is in view, with a `!` if it has one.
- The screen's arrows, marks and sizes, its keys, and the built program on a block of 65,536 patches
  and on the largest quilts.
