# Reviews

## 2027-01-09, at e4e7ad9

One small bug. I found no panic, wrong size, wrong count or unmarked clash.

### What I tried
All of it was on the built program, in a terminal.
- About 13,000 random blocks and quilts, with straight and awkward joins, pressing by hand, both
  `press` settings, turns, sashing and borders. A model of my own cut and sewed each from its saved
  steps, and checked the layout, sizes, leftovers, pressing and number of clashes.
- Odd lengths, names, encodings and settings, the largest numbers, and terminals from 1 × 1 up.
- Blocks of 65,536 patches, deep nests, and 30 x 30 quilts with random turns. Nesting, pressing,
  viewing and saving took under 3 s in all, but for 9 s on a block 16,384 squares wide.
- Steps files that were cut short, edited, deleted or replaced while open, or reached by a link, and
  the block's own file as `--out`.

### Bug: with no `quilt` line, `darker` leaves a clash that isn't forced
Input: a file of the two lines `ABC` and `DEF`.
1. Join A to D, C to F, C+F to E, A+D to C+F+E, and last B. The last three are awkward.
2. Press `p` twice on A+D, once on the unit of 5, and once on C+F+E. Leave the last seam alone.

Saved, the outline is `(((A < D) < ((C + F) > E)) + B)`.

Right answer: one clash, with the last seam pressed away from B. NOTES.md says that with `darker` a
clash is left only if it's forced, which needs that "turning over any one seam wouldn't lower the
count".

What it did: it pressed the last seam toward B, and left two clashes, at A B E D and at B C F E.
`p` on that seam lowers the count to one. So does adding `quilt: 1 x 1` to the file. Both clashes
are marked, so the harm is a bulky point that could have been avoided.

It happened in about 1% of 7,900 random blocks with many awkward joins, a few of them with no
pressing by hand. I never saw it with a `quilt` line. Mending it would change some steps that must-hold
rule 9 says stay as they were, so the owner may prefer to narrow the line in NOTES.md.

### For the owner to decide
I saw each of these. None is clearly against the spec, but each could hurt.
- **`press: outward` turns some seams inward, and the steps don't say so.** For the sample Log Cabin
  with `quilt: 4 x 5` and no sashing, 10 blocks have their last log pressed inward. With
  `turn: 0 1 / 3 2` too, 13 seams go inward, and the blocks take four batches. Without the turns, one
  `p` on the last seam brings 15 clashes. These are NOTES.md's two open questions.
- **A note at the very end of the steps file stops the program from starting.** Add the line
  `Buy more navy` after the outline. It says "its outline doesn't fit this block. Move it away", and
  doing that loses the plan, though deleting the note would do. A note above the outline is fine.
- **`q` doesn't ask if the saved steps have gone.** Open a saved plan, then delete its steps file or
  write over it. `q` quits at once, even just after `s` has said "Not saved", and the plan is lost.
  Ctrl-C and closing the terminal never ask, as NOTES.md says.
- **Changing one square's letter can cost the whole plan.** Save the Nine Patch, and change its
  center from A to C. The patches lie as before, but their names change, so the steps are refused.
- **A block that's reached by a link out of the working folder won't open.** After
  `ln -s ../nine-patch.txt l.txt`, opening l.txt is denied, with advice to edit package.stet. So is a
  block in a linked folder. Its real path works. NOTES.md gives this limit only for the steps file.
- **A fabric's six-digit number is taken for a color.** With `fabric: A = Moda #990011` and
  `border: 2 = Moda #990022`, the cutting list has one fabric, "Moda", with no warning.
- **`turn: 02` is read as `turn: 2`**, with no warning, and not as `turn: 0 2`. In the grid, spaces
  make no difference.

## 2027-01-09, second review, at 1e2ce8d

One small bug, in the picture. I found no panic, lost work, or wrong size, count or pressing.

### What I tried
The review above sewed the saved steps, so this one looked at the keys and the screen. All of it was
on the built program, in a terminal.
- About 380 sessions of 90 random actions: joining, unpicking, pressing, undoing, saving and
  reopening. After each, a model of my own checked the outline and the picture: seams, highlight,
  arrows, `*`, `!`, `✗`, `fits`, and whether any straight order was left. It checked `w`'s blocks too.
- Rule 9, against a build of 577ad81, from before `press`. On 2,204 random plans, the steps were the
  same byte for byte, with no `press` line and with `darker`.
- 120 runs of 480 keys typed ahead, with folds, dialogs, the mouse and resizing. Also a paste, and
  Ctrl-Z with `fg`.
- Two windows saving at once, a file changed while the program asks to replace it, a write that fails
  partway, odd file names, and odd places for `--out`.
- The largest quilts with random awkward joins and turns. Each was pressed, viewed and saved in 1 s.

### Bug: an awkward seam can be wholly out of the picture
Input: this Bright Hopes with narrow logs, on a terminal of 80 × 24. The second row comes ten times.

    AAAAAAAAAAAB
    DEEEEEEEEEEB
    ...
    DCCCCCCCCCCC

Press Space, ↓ three times, and Enter, which joins A to E.

Right answer: the picture shows the seam between A and E highlighted, with its inside corner. SPEC.md
says that the program "highlights each seam", and README.md that "the picture highlights the selected
unit's seam". A straight seam is brought into view when its block doesn't fit.

What it did: it showed the middle of E, both before Enter and after. The seam, its `!`, its arrow and
all of A were off the top, and no key scrolls the picture. The words below it were right, and at
80 × 40 the seam shows. It also happened to the sample Bright Hopes drawn on 32 or 48 squares a side.

### For the owner to decide
I saw each of these. None is clearly against the spec, but each could hurt.
- **An edit to the block's file isn't noticed while the program runs.** Change `square: 2` to
  `square: 3`, and `s` saves the old sizes with no warning, and `q` doesn't ask. The program invites
  such an edit: `w` says to add a `quilt` line, and says so again once it's added, with no word of
  starting again.
- **A fabric that's named a little differently becomes a second one, with no warning.** Beside
  `fabric: A = navy`, the strips are cut from a new fabric if they say `Navy`, or `A`, or `navy` with a
  non-breaking space after it. A comment at the end of a `fabric` line becomes part of its name.
- **Any line of letters that's as wide as the grid joins it.** Two 2 × 2 grids with a blank line and a
  comment between them are one 2 × 4 block. A bare title `Star` over a grid 4 wide is a row of four
  patches. The picture does show this.
- **`v` wraps a wide step's diagram**, so that its rows interleave. At 80 columns that's any unit
  over 34 squares wide, such as a 12 in block drawn with `square: 1/4`. The saved file is right.
