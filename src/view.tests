import system { FakeDisk }
import ./outline { Outline }
import ./samples { AnyBlock, AnyQuilt, busy_plans, joined, log_cabin, ring }
import ./window { Window }

const down = "\x1b[B"
const right = "\x1b[C"
const left = "\x1b[D"

with Fs, Disk, FileInfo, FileControl = FakeDisk.new()

fn Window.rows(self) -> Text { @app.rows.map(id => @app.plan.layout.name_of(id)).join(" ") }

test "the outline starts with every patch loose" {
  var window = Window.open("AB;BA")
  screen = window.press("")
  expect window.rows() == "A1 B1 B2 A2" and screen.contains("4 loose pieces")
  expect screen.contains("Cut it 2 1/2 × 2 1/2 in, to finish at 2 × 2 in.")
}

test "Space, Tab and Enter nest patches into a pair, a strip and a block" {
  var window = Window.open("ABC;DDD")
  expect window.press(" \t").contains("Enter joins A to B with one straight seam")
  expect window.press("\r").contains("▾ pair A+B")
  expect window.press(" \t\r").contains("▾ strip of 3 A+B+C")
  screen = window.press(" \t\r")
  expect screen.contains("✓ A+B+C to D: one straight seam. Measures 6 1/2 × 4 1/2 in.")
  expect screen.contains("all joined")
}

test "only the pieces that would join straight are said to fit" {
  var window = Window.open("ABC;DDC")
  fitting = window.press(" ").lines().filter(line => line.contains(" fits │"))
  expect fitting.size == 1 and fitting[0].contains("· B")
  expect window.press("{down}{down} \t").contains("No loose piece shares a complete edge")
}

test "an inside corner is shown before the join and marked after it" {
  var window = Window.open("AB;AC")
  expect window.press(" {down}").contains("! A and B don't share one complete edge.")
  screen = window.press("\r")
  expect screen.contains("! A to B: not straight, with 1 inside corner.")
  expect screen.contains("1 not straight") and screen.contains("Press u to undo")
  expect not window.press("u").contains("not straight")
}

test "a seam in the middle of an edge has an inside corner at each end" {
  var window = Window.open("AAA;BCD")
  screen = window.press(" {down}{down}\r")
  expect screen.contains("! A to C: not straight, with 2 inside corners.")
  expect screen.contains("!━") and screen.contains("━!")
}

test "a join with a gap in it isn't straight, though it has no inside corner" {
  var window = Window.of(App.new(ring("")))
  expect window.press(" {down.repeat(5)}").contains("don't share one complete edge")
  screen = window.press("\r")
  expect screen.contains("That join isn't straight.")
  expect screen.contains("! A+C+F to B+E+G: not straight, as they don't share one complete edge.")
}

test "a piece can't be joined to itself, or to one that it doesn't touch" {
  var window = Window.open("ABC")
  expect window.press("\r").contains("Pick a piece")
  expect window.press(" \r").contains("Go to another piece")
  expect window.press("{down}{down}\r").contains("A and C don't touch.")
  expect window.rows() == "A B C"
}

test "a loose patch has no seam to unpick or press, and Escape puts a picked one down" {
  var window = Window.open("ABC")
  expect window.press("x").contains("That patch isn't sewn to anything.")
  expect window.press(each("p", "P")).contains("That patch has no seam to press yet.")
  expect window.press(" ").contains("Picked A. Go to a neighbor, or press Tab for one that fits.")
  expect window.press("{down}{down}").contains("A doesn't touch C.")
  _ = window.press("\x1b")
  expect window.press("\r").contains("Pick a piece with Space first, then go to its neighbor.")
}

test "a unit folds and unfolds, and Left goes out from a patch" {
  var window = Window.open("ABC")
  expect window.press(" \t\r{down}{left}{left}").contains("▸ pair A+B") and window.rows() == "A+B C"
  _ = window.press(right)
  expect window.rows() == "A+B A B C"
}

test "a unit stays folded through a change elsewhere, and through its undo" {
  var window = Window.open("ABC;DEF")
  expect window.press("a{down}{left}").contains("▸ strip of 3 A+B+C")
  expect window.press("{down}p").contains("*")
  screen = window.press("u")
  expect screen.contains("▸ strip of 3 A+B+C") and not screen.contains("*")
}

test "the outline slides left to keep a deep row in view" {
  var window = Window.open(log_cabin, (80, 40))
  screen = window.press("a{down.repeat(18)}")
  expect screen.contains("Patch A, in red.") and screen.contains("\n│{" ".repeat(12)}· A red ")
  expect screen.contains("\n│▾ unit of 7 I…D ")
}

test "unpicking says what else came out, and undo puts it back" {
  var window = Window.open("ABC")
  expect window.press(" \t\r \t\r{down}x").contains("and 1 later seam that held it")
  expect window.rows() == "A B C"
  _ = window.press("u")
  expect window.rows() == "A+B+C A+B A B C" and window.app.cursor == 1
  expect window.press("uuu").contains("nothing to undo") and window.rows() == "A B C"
}

test "the picture highlights the seam that's about to be sewn, and the selected one" {
  var window = Window.open("AB;CC")
  expect not window.press(" ").contains("┃")
  expect window.press("\t").contains("┃") and window.press("\r").contains("┃")
  screen = window.press(" \t\r")
  expect screen.contains("━") and not screen.contains("┃")
}

test "an awkward seam and its inside corner are in the picture of a block that doesn't fit" {
  var window = Window.open("AAAAAAAAAAAB;{"DEEEEEEEEEEB;".repeat(10)}DCCCCCCCCCCC")
  screen = window.press(" {down.repeat(3)}")
  expect screen.contains("A and E don't share one complete edge") and screen.contains("━━━")
  expect window.press("\r").contains("!━━━")
}

test "pressing by hand moves the seam that it meets, until both are chosen and clash" {
  var window = Window.open("AB;BA")
  var screen = window.press(" \t\r\t \t\r")
  expect screen.contains("Press toward A2. It lies opposite the 1 seam it meets.")
  screen = window.press("p")
  expect screen.contains("Press toward B2, your choice. It lies opposite") and screen.contains("*←")
  expect window.press("\t").contains("Press toward B1. It lies opposite")

  screen = window.press("p")
  expect screen.contains("✗ Press toward A1, your choice. It meets 1 seam pressed the same way.")
  expect screen.contains("✗ 1 pressed the same way") and screen.contains("┈✗┈")
  expect screen.count("✗ *← ✓") == 2

  expect not window.press("P").contains("✗")
  expect window.press("P").contains("You haven't pressed") and window.press("u").contains("✗")
}

test "p turns a seam over each time" {
  var window = Window.open("AB")
  expect window.press("ap").contains("*→ ✓") and window.press("p").contains("*← ✓")
}

// The end of a unit's row. The arrow is worked out from where its two parts lie.
fn row_marks(plan: Plan, id: PieceId, has_clash: Bool) -> Text {
  seam = plan.layout.seam(id)
  to = plan.layout.pieces[seam.part(plan.pressing().side(id))].bounds
  from = plan.layout.pieces[seam.part(plan.pressing().side(id).other())].bounds
  is_straight = seam.edge is not none
  marks = [
    ("✗", has_clash),
    ("*", seam.chosen is not none),
    ("←", is_straight and to.right <= from.left),
    ("→", is_straight and from.right <= to.left),
    ("↑", is_straight and to.bottom <= from.top),
    ("↓", is_straight and from.bottom <= to.top),
    ("✓", is_straight),
    ("!", not is_straight),
  ]

  marks.filter(mark => mark.1).map(mark => mark.0).join("")
}

// `screen` is what's shown with the cursor on this piece, and with nothing folded or scrolled.
fn check_screen(plan: Plan, id: PieceId, screen: Str) {
  piece = plan.layout.pieces[id]
  size = "{piece.bounds.width() * 2} 1/2 × {piece.bounds.height() * 2} 1/2 in"
  :sewn(seam) = piece.kind else {
    expect screen.contains("Cut it {size}")
    return
  }

  has_clash = plan.pressing().clashes.any(clash => [clash.one.seam, clash.other.seam].has(id))
  row = screen.lines()[id + 2].split_text("│").list()[1]
  expect row.char_list().filter(mark => "✗*←→↑↓✓!".char_list().has(mark))
    == row_marks(plan, id, has_clash).char_list()

  toward = plan.layout.name_of(seam.part(plan.pressing().side(id)))
  choice = if seam.chosen is none { "" } else { ", your choice" }
  expect screen.contains("{if has_clash { "✗" } else { " " }} Press toward {toward}{choice}.")
  expect screen.contains("one straight seam. Measures {size}.") == (seam.edge is not none)
  expect screen.contains(": not straight") == (seam.edge is none)
}

test "each row of a busy block has its own size, arrow and marks, and the heading counts them" {
  for plan in busy_plans(20) + [ring("A+B")] {
    var window = Window.of(App.new(plan), (200, plan.layout.pieces.size + 6))
    heading = window.press("").lines()[0]
    clashes = plan.pressing().clashes.size
    awkward = plan.layout.pieces.count(piece => piece.kind is :sewn(Seam { edge: none, .. }))
    expect heading.contains("✗ {clashes} pressed the same way") == (clashes > 0)
    expect heading.contains("! {awkward} not straight") == (awkward > 0)

    for id in 0..plan.layout.pieces.size {
      check_screen(plan, id, window.press(if id == 0 { "" } else { down }))
    }
  }
}

test "a nests the rest in one step that can be undone" {
  var window = Window.open("ABA;BAB;ABA")
  expect window.press("a").contains("✓ all joined") and window.press("a").contains("joined already")
  expect window.press("u").contains("9 loose pieces")
}

test "a straight join that leads to a dead end is caught at once" {
  var window = Window.open("AAB;CDB;EFF")
  expect not window.press("").contains("stuck")
  expect window.press("\t\t \t\t\r").contains("it forces an inside corner later")
  expect window.press("").contains("5 stuck") and not window.press("u").contains("stuck")
}

test "a pinwheel is finished by hand, with its first and last seams marked" {
  var window = Window.open("AAB;DEB;DCC")
  expect window.press("a").contains("The stuck pieces need an inside corner")
  screen = window.press(" {down.repeat(3)}\r \t\r \t\r \x1b[F\r")
  expect screen.contains("all joined") and screen.contains("! 2 not straight")
}

table Press    | keys: Str {
  previous     | "\x1b[A"
  next         | down
  fold         | left
  unfold       | right
  pick         | " "
  tab          | "\t"
  enter        | "\r"
  join_fitting | " \t\r"
  join_last    | " \x1b[F\r"
  auto         | "a"
  unpick       | "x"
  flip         | "p"
  release      | "P"
  undo         | "u"
  steps        | "v"
  top          | "w"
  help         | "?"
  escape       | "\x1b"
}

test "whatever is pressed, on any screen, the outline has each patch once and undoes to nothing" (
  sample: AnyBlock,
  presses: [Press; 20],
  columns: u8,
  rows: u8,
) {
  block = sample.block()
  var window = Window.of(App.new(Plan.new(block, joined(block, ""))), (columns % 100, rows % 30))
  every_patch = List.filled_by(block.drawing.patches.size, patch => patch)
  for press in presses {
    _ = window.press(press.keys)
    layout = window.app.plan.layout
    expect layout.loose.flat_map(id => layout.patches(id).map(patch => Int(patch))).sorted()
      == every_patch
  }

  for _ in presses { window.app.undo() }
  expect window.app.plan.outline == Outline.new(every_patch.size)
}

test "v shows the steps, and goes back to the same row" {
  var window = Window.open("blocks: 5;AB;BA")
  expect window.press("a{down}v").contains("1. Make 10: pair")
  expect window.press("\x1b[F").contains("2. Make 5: block")
  expect window.press("v").contains("Outline") and window.app.cursor == 1
}

test "? lists the keys" {
  var window = Window.open("AB")
  screen = window.press("?")
  expect Shortcut.all.all(shortcut => screen.contains(shortcut.meaning))
  expect not window.press("\x1b").contains("unpick this seam")
}

test "the outline marks a seam that clashes only between blocks, and the heading counts them all" {
  var window = Window.open("quilt: 3 x 1;A;B")
  screen = window.press("ap")
  expect screen.contains("✗ 2 pressed the same way") and screen.contains("✗ *↓ ✓")
  expect screen.contains("✗ Press toward B, your choice. It clashes in 2 places in the quilt.")
  released = window.press("P")
  expect not released.contains("✗")
    and released.contains("opposite each seam it meets in the quilt")
}

test "the outline and the picture show the top left block's pressing, as the block is drawn" {
  var window = Window.open("quilt: 3 x 1;turn: 2;ACD;BCE")
  screen = window.press("a")
  expect screen.count("↑ ✓") == 1 and screen.count("↓ ✓") == 1
  expect screen.count("─↑─") == 1 and screen.count("─↓─") == 1
}

test "w says how to set a quilt if there's none" {
  var window = Window.open("AB")
  screen = window.press("w")
  expect screen.contains("add a line such as quilt: 3 x 4") and screen.contains("Outline")
}

test "w shows the whole top with its size, batches and clashes, and Escape goes back" {
  var window = Window.open("quilt: 3 x 1;A;B")
  screen = window.press("aw")
  expect screen.contains("Whole top, 6 × 4 in") and screen.contains("1↑")
  expect screen.count("2↑") == 1 and not screen.contains("Outline")

  // The key to the picture has a mark and a label too, and the heading has a mark.
  expect window.press("\x1b").contains("Outline")
  marked = window.press("pw")
  expect marked.count("1↑") == 3 + 1 and marked.count("✗") == 2 + 2
}

test "a top that doesn't fit scrolls each way, and stops at its edges" {
  var window = Window.open("quilt: 30 x 30;turn: {"0 ".repeat(29)}2;AB;CD")
  start = window.press("w")
  expect not start.contains("1↓") and window.press("{left}\x1b[A\x1b[5~") == start
  expect window.press(right.repeat(21)).count("1↓") == 10
    and window.press(left) != window.press(right)

  // It has 120 by 60 cells, and there's room for 78 by 19.
  _ = window.press("\x1b[6~\x1b[6~{down}")
  expect window.app.screen is :top(_, (42, 39))
  end = window.press("\x1b[6~")
  expect window.app.screen is :top(_, (42, 41)) and window.press("{right}{down}") == end
  expect window.press("\x1b[H") == start and window.press("\x1b[F") == end
}

test "whatever is pressed in a quilt, on any screen, the heading counts all of its clashes" (
  sample: AnyQuilt,
  presses: [Press; 10],
  columns: u8,
  rows: u8,
) {
  var window = Window.of(App.new(sample.plan()), (columns % 100, rows % 30))
  for press in presses { _ = window.press(press.keys) }
  window.session.resize((120, 30))
  clashes = window.app.plan.top.clash_total()
  expect window.press("").lines()[0].contains("✗ {clashes} pressed") == (clashes > 0)
}
