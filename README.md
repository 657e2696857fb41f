# Quilt Piecing Order

This program helps a quilter decide in what order to sew a patchwork block, so that each step joins
two pieces along one straight seam. You draw the block as a grid of letters, and put its patches
together on a full terminal screen. The program points out any inside corner, and chooses which way
to press each seam. It then saves a cutting list and sewing steps for the whole quilt. If you give
it the quilt's layout, the steps go on to the rows, sashing and borders.

## Words used here

- A **patch** is one rectangle of fabric. A **unit** is two patches or smaller units, joined by one
  seam. A **piece** is a patch or a unit, and it's **loose** until it's sewn to another.
- The **outline** is the list on the left of the screen, which shows each unit with its two parts
  indented below it. To **nest** pieces is to join them there.
- A seam is **straight** if its two parts share one complete edge. Any other is **awkward**.
- Two seams **meet** where four patches come together and the seams run end to end. They **lie
  opposite** if they're pressed in opposite directions, which keeps the point flat. If they're
  pressed the same way, that's a **clash**.
- A **batch** is a set of identical pieces, blocks or rows, which you cut or sew in one go.
- The **top** is all of the quilt's blocks sewn together, with any sashing and borders.

## Planning your first block

Build the program, and open the sample Nine Patch:

    stet build
    tmp/main blocks/nine-patch.txt

Press Space to pick the first patch, Tab to go to one that fits it, and Enter to join the two. Then
press `a` to nest the rest, `v` to read the steps, `s` to save them and `q` to quit. The steps are
now in nine-patch.steps.txt, which begins like this:

    Nine Patch: 12 blocks, finishing at 6 × 6 in
    Sizes below are width × height, with the 1/4 in allowance on every side.

    CUT
      Cut 60: navy, 2 1/2 × 2 1/2 in
         For A1, A2, A3, A4, A5.
      Cut 48: cream, 2 1/2 × 2 1/2 in
         For B1, B2, B3, B4.

    SEW

      1. Make 36: pair
             A │ B
         Left: navy, 2 1/2 × 2 1/2 in
         Right: cream, 2 1/2 × 2 1/2 in
         Sew one straight seam, and press it left.
         It should measure 4 1/2 × 2 1/2 in.
         For A1+B1, A3+B3, B4+A5.

There are more blocks to try in blocks/.

The steps go in the working folder, named after the block's file, unless `-o` or `--out` names
another file. They end with the outline, so when you open the block again, you carry on from there.
Two blocks with the same file name would share their steps, so give one of them `--out`. You can
type notes in the steps, above their OUTLINE heading or on new lines at the very end. A save asks
before it replaces them.

## Keys

| Key | What it does |
|-|-|
| ↑ ↓ | Move through the outline. The picture highlights the selected unit's seam |
| ← → | Fold or unfold a unit |
| Space | Pick a piece, or put it down |
| Tab | Go to the next piece that fits the picked one |
| Enter | Join the picked piece to this one |
| a | Nest all the rest with straight seams |
| x | Unpick this seam |
| p, P | Press this seam the other way and keep it so, or hand it back to the program |
| u | Undo |
| v, s | View the steps, or save them |
| w | See the whole top. The arrows, Page Up, Page Down, Home and End scroll it, and Escape goes back |
| ?, q | List the keys, or quit |

On the screen, `✓` marks a straight seam, `!` an awkward one or its inside corner, and `✗` a clash.
An arrow is the way to press, with `*` if you chose it. Pieces are `stuck` if no order of straight
seams can put them together. In a quilt, the arrows are the top left block's, and the outline has
`✗` for a seam that clashes in any block.

## Drawing a block

A block is a text file with some settings and a grid of letters. This is the Nine Patch:

    name: Nine Patch
    square: 2
    blocks: 12
    fabric: A = navy #27406b
    fabric: B = cream #f1e8d0

    ABA
    BAB
    ABA

Touching squares of one letter are one patch, which has to be a rectangle. If a letter draws several
patches, they're called A1, A2 and so on. Only the grid is required. Spaces in it are ignored, and so
are lines that begin with #.

| Setting | Meaning | If it's left out |
|-|-|-|
| `name` | the block's title | Quilt block |
| `units` | `in` or `cm` | `in` |
| `square` | the finished side of one grid square, such as `2`, `7.5` or `1 1/2` | 2 in, or 5 cm |
| `allowance` | the seam allowance | 1/4 in, or 0.75 cm |
| `blocks` | how many of this block the quilt has | 1 |
| `fabric` | its letters, its name and, if you like, a color. List the darkest first | each letter is a fabric, and A is darkest |
| `press` | `darker` or `outward`: which way the program presses the block's seams | `darker` |

## Pressing

The program presses every seam that you haven't pressed yourself with `p`. It first chooses the
block's **own pressing**, by the `press` setting. Where that would clash, it turns seams over, in
just some of the blocks if need be. A clash is left only where your pressing or an awkward seam
forces one, and it's marked.

With `press: darker`, seams that meet go opposite ways, and otherwise toward the darker fabric.

With `press: outward`, a seam in the block goes toward the part that has fewer patches. If the two
have equally many, it goes toward the one with less finished area, and failing that, toward the
darker fabric. So a Log Cabin is pressed toward each new log. That goes for awkward seams,
unfinished blocks and the blocks of a quilt. Where outward seams would clash, as in a Nine Patch or
in Log Cabins with no sashing, some are turned inward, which may take more batches of blocks. A seam
goes inward only where turning it outward would add a clash, and with straight seams, the fewest
possible do.

The setting has no effect on the seams that join blocks, rows, sashing and borders. A saved plan
keeps its joins and the seams that you pressed when you add, change or remove the line.

## Laying out the quilt

To plan the whole top, add a `quilt` line to the block's file. The other four settings below need
it. You can then leave `blocks` out, and if you keep it, it has to agree.

    quilt: 3 x 4
    turn: 0 1 / 3 2
    sashing: 1 1/2 = cream
    cornerstones: navy
    border: 4 = red #b5332e

| Setting | Meaning |
|-|-|
| `quilt` | blocks across and down, from 1 to 30 each way, with at most 65,536 patches in all its blocks |
| `turn` | each block's quarter turns clockwise, 0 to 3, in equally long rows parted by `/`. The pattern repeats from the top left. Only a square block may have 1 or 3 |
| `sashing` | a finished width and a fabric. A short strip goes between neighbors in a row, and a long one between rows |
| `cornerstones` | a fabric for a square wherever sashing crosses. It needs `sashing` |
| `border` | a finished width and a fabric. Repeat it for more, innermost first. Its sides go on first, and then its top and bottom |

A fabric that's named as one of the block's is that fabric. Any other is new, and may have a color.
No fabric's name can have `=` in it, on any line.

Blocks may have to be pressed differently for their seams to lie opposite, and are then sewn in
numbered batches. The map in the steps, and `w`, show each block's batch with an arrow to where its
top goes, so `2→` is a block of batch 2, turned a quarter clockwise.

## Limits to know about

- The block's file is read only at the start. After you edit it, quit and start the program again.
- A strip's fabric must be spelled exactly as the block's, so `Navy` is a second fabric beside
  `navy`. A comment after a fabric's name is part of the name.
- A name's last `#` and six hex digits are a color, so `Moda #990011` and `Moda #990022` are one
  fabric, called Moda.
- Every line of letters is a row of the one grid, even a bare title. Put a title after `name:`.
- Changing a square's letter can rename patches, and the saved plan is then refused.
- A block that's reached by a link out of the working folder won't open. Give its real path.

## What's proved, and what's only tested

The proofs are about the plan that the program works out, for any block and any outline. They don't
rule out a panic, which is the program giving up on a key, or stopping, because of a bug. What comes
before and after the plan is only tested: reading your letters, lengths and settings, acting on your
keys, saving, batching and counting the pieces, and each word, number, arrow and mark in the steps
or on the screen.

These rules are proved:
- A block's patches cover each square of its grid just once.
- An outline uses every patch exactly once, through any joining, unpicking and pressing.
- A join is called straight just when its two units share one complete edge, both before you make it
  and after. Finding the inside corners is only tested.
- A piece's finished size is that of the smallest rectangle around its patches, and its cutting size
  adds the allowance on all four sides. Two pieces sewn side by side, less what the seam takes, add
  up to the larger unit.
- Wherever two of the blocks' seams meet end to end, inside a block or between two, that's listed as
  a clash just when they're pressed the same way. Giving each block its turn from the `turn` pattern
  is only tested. So is avoiding clashes, in the blocks and in the rows, sashing and borders.
- Every seam of every block is pressed. One that you pressed yourself goes to the side you chose.
- With `press: outward`, a seam that you haven't pressed, and that meets no other in any block,
  never goes toward the part with more patches, or with as many and more area. Going by the darker
  fabric in a tie is only tested. So is a seam that meets another, even in just some of the blocks.
- A straight seam's direction (left, right, up or down) points to the side that it's pressed toward.
  Two straight seams that meet inside a block get the same direction just when they're a clash.
- The top's finished size is what its blocks, sashing and borders add up to. In each step after the
  blocks, the parts are equally long at each seam, and add up to the step's size. That no step is
  missing, and that each takes the right parts, so that you end up with that top, is only tested.

These are checked on every call:
- An outline that's loaded, or nested by `a`, goes through a proved check that it uses every patch
  once. If it doesn't, the file is refused, or `a` panics and changes nothing.
- A save looks at the file that it would replace, and stops unless that holds sewing steps. It asks
  first if they've changed since it last saw them.

These are only tested, mostly on generated blocks against plain models:
- A model quilter cuts, turns, sews and presses as the steps say. She gets the planned blocks, at the
  sizes given and with nothing missing or over, and finds a clash just where the steps mark one.
- She sews whole tops too, and gets the one that's laid out, as the map and `w` show it.
- Pieces, blocks and rows share a batch just when they're identical.
- With straight seams and no pressing by hand, all seams that meet lie opposite, anywhere in the top.
  With `darker` and no turns either, there are two batches of blocks at most.
- With either setting, a clash is left only where it's forced, and with straight seams there are as
  few as possible. If the block's own pressing clashes nowhere, it's kept. A block alone is pressed
  as in a quilt of one.
- With `outward`, a seam that isn't yours goes inward only where turning it outward would add a
  clash. With straight seams, as few go inward as the least count of clashes allows.
- `press` changes no join, cut or size, and `darker` gives the same steps as no line at all.
- Pieces are called stuck just when no straight order exists, and `a` adds only straight seams.
- Each edit changes just its own seams, and undo puts them back.
- What's saved comes back, whatever notes follow it. A crash leaves the file whole, and no other
  kind of file is replaced.
- A save asks before it replaces another block's steps, another window's, or notes typed into them.
- `q` asks if the steps are unsaved, or their file has gone or changed.
- In a picture of any size, part of the highlighted seam is in view, with a `!` if it has one.
- The screen shows the right arrows, marks and sizes, and its keys do what the table above says.
- The built program plans and saves a block of 65,536 patches, and the largest quilts.
